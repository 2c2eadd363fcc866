// The practice painting. Each trial leaves its spot, and a cleared color loses its varnish.
import ../rules/trial { Trial }
import ../studio
import ./outlines { most_spots, outline }
import ./still_life { Subject }

pub view Picture() {
  // The list of areas does the same for the keyboard and for screen readers.
  <svg
    class="picture"
    viewBox="0 0 300 250"
    role="img"
    aria-label="A still life under yellowed varnish"
  >
    <Gradients/>
    <Passage subject={:wall}><Wall/></Passage>
    <Passage subject={:curtain}><Curtain/></Passage>
    <Passage subject={:cloth}><Cloth/></Passage>
    <Passage subject={:jug}><Jug/></Passage>
    <Passage subject={:lemons}><Lemons/></Passage>
  </svg>
}

view Passage(subject: Subject, children: view()) {
  live trials = studio.current.trials_on(subject.area()).first_items(most_spots).list()
  live is_cleared = studio.assessments.get(subject.area())?.advice is some(:recommend(_))

  <g
    role="presentation"
    class="passage {subject.name}"
    class.cleared={@is_cleared}
    class.chosen={studio.area_id == subject.area()}
    on.click={studio.choose_area(subject.area())}
  >
    <clipPath id="inside-{subject.area()}"><path d={outline(subject)}/></clipPath>
    <path class="paint" d={outline(subject)}/>
    <g clip-path="url(#inside-{subject.area()})">children()</g>
    <path class="varnish" d={outline(subject) + windows(subject, @trials)}/>
    for i, trial in @trials key i {
      (x, y) = outlines.spot(subject, i)
      <circle
        class="spot {trial.varnish.name}"
        class.damage={trial.moved_paint()}
        cx={x}
        cy={y}
        r="4"
      />
    }
    <path class="edge" d={outline(subject)}/>
  </g>
}

// A round hole in the varnish wherever a trial lifted it.
fn windows(subject: Subject, trials: [Trial]) -> Text {
  var path = ""
  for i, trial in trials {
    (x, y) = outlines.spot(subject, i)
    if trial.varnish == :lifted { path += "M{x - 4} {y}a4 4 0 0 0 8 0a4 4 0 0 0 -8 0Z" }
  }

  path
}

view Gradients() {
  <defs>
    <filter id="soft" x="-50%" y="-50%" width="200%" height="200%">
      <feGaussianBlur stdDeviation="2.4"/>
    </filter>
    <radialGradient id="wall-paint" cx="0.72" cy="0.36" r="0.75">
      <stop stop-color="#85735e"/>
      <stop offset="1" stop-color="#241b15"/>
    </radialGradient>
    <linearGradient id="curtain-paint">
      <stop stop-color="#1c3a78"/>
      <stop offset="1" stop-color="#3f72c4"/>
    </linearGradient>
    <linearGradient id="cloth-paint" x2="0" y2="1">
      <stop stop-color="#d9434a"/>
      <stop offset="0.3" stop-color="#c22c3a"/>
      <stop offset="1" stop-color="#7c1424"/>
    </linearGradient>
    <radialGradient id="jug-paint" cx="0.24" cy="0.52" r="0.72">
      <stop stop-color="#ffffff"/>
      <stop offset="0.45" stop-color="#e4e6e6"/>
      <stop offset="1" stop-color="#7e858f"/>
    </radialGradient>
    <linearGradient id="lemons-paint" x2="0" y2="1">
      <stop stop-color="#fff08a"/>
      <stop offset="0.5" stop-color="#f4cd2c"/>
      <stop offset="1" stop-color="#b07e10"/>
    </linearGradient>
  </defs>
}

view Wall() {
  <path d="M0 170H300V196H0Z" fill="#6d4b2e"/>
  <path d="M0 196H300V212H0Z" fill="#3c2717"/>
  <path d="M0 212H300V250H0Z" fill="#17100b"/>
  <path d="M0 196H300" stroke="#a67c50"/>
  <g filter="url(#soft)" fill="#120c08" opacity="0.45">
    <path d="M205 170C215 120 222 96 236 100C252 120 262 150 256 170Z" opacity="0.6"/>
    <ellipse cx="256" cy="188" rx="22" ry="5"/>
  </g>
}

view Curtain() {
  <g filter="url(#soft)" fill="none" stroke-linecap="round">
    <path
      d="M104 0C98 44 68 88 34 116M66 0C64 44 46 84 24 114M26 0C28 44 20 84 12 114M30 126C36 146 36 164 34 184M10 126V184"
      stroke="#0b1c46"
      stroke-width="8"
    />
    <path
      d="M118 0C112 42 80 86 42 112M84 0C82 42 58 84 31 112M45 0C46 42 34 82 19 110M41 128C46 146 46 164 44 182M21 128C24 146 23 164 22 182"
      stroke="#8db4f0"
      stroke-width="3"
      opacity="0.8"
    />
  </g>
  <path d="M0 117C14 124 32 123 44 117" fill="none" stroke="#d9b45a" stroke-width="3.5"/>
}

view Cloth() {
  <g filter="url(#soft)" fill="none" stroke-linecap="round">
    <path
      d="M84 200C80 214 84 228 80 240M118 202C122 216 116 230 120 244M182 202C178 216 184 230 180 246M214 200C218 214 212 228 210 242"
      stroke="#4c0814"
      stroke-width="7"
    />
    <path
      d="M62 196H230M98 200C96 214 100 226 98 238M198 200C196 214 200 226 197 238"
      stroke="#ff8f86"
      stroke-width="2.5"
    />
    <path d="M160 187H222M98 192H140" stroke="#3a0610" stroke-width="9" opacity="0.8"/>
  </g>
}

view Jug() {
  <path d="M150 62C164 72 186 71 197 64C186 62 166 58 150 62Z" fill="#4d5058"/>
  <g fill="none" stroke="#5d6672" opacity="0.55">
    <path d="M158 96C170 101 184 101 196 96M156 100C170 105 186 105 199 100M153 176C168 181 186 181 201 176"/>
  </g>
  <g filter="url(#soft)">
    <ellipse cx="152" cy="124" rx="4" ry="11" fill="white" transform="rotate(20 152 124)"/>
    <path
      d="M146 168C164 182 192 182 210 164"
      fill="none"
      stroke="#c2575a"
      stroke-width="7"
      opacity="0.5"
    />
  </g>
}

view Lemons() {
  <ellipse cx="100" cy="162" rx="10" ry="3" fill="#fffbd6" filter="url(#soft)"/>
  <g transform="translate(242 174) rotate(-14) scale(0.86 1)">
    <circle r="16" fill="#fff8d2"/>
    <circle r="13" fill="#f0d867"/>
    <path d="M-13 0H13M0 -13V13M-9 -9L9 9M9 -9L-9 9" stroke="#fff8d2"/>
  </g>
}
