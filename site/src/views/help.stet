// Says how the guide works, and what it can't know.
import icons { Icon }
import widgets/dialog
import ../guide/advice

pub view Help() {
  var is_open = false

  <button
    class="ghost icon"
    aria-label="How it works"
    data-tip="How it works"
    on.click={@is_open = true}
  >
    <Icon name={icons.circle_question_mark}/>
  </button>
  if @is_open {
    <dialog.Dialog class="help" aria-label="How the guide works" on.close={@is_open = false}>
      <h2 tabindex="-1" autofocus>"How the guide works"</h2>
      <p>
        "A solvent's three Teas values give it a place on the triangle, and a blend lies between its solvents. Varnish dissolves in one region and paint in another. Cleaning needs a blend that's inside the first and outside the second."
      </p>
      <p>
        "The guide weighs thousands of guesses at each region against your answers, and proposes a blend that's promising for its risk. "
        <b>"Milder"</b>
        " means less polar: a higher fd, toward the right corner."
      </p>
      <p>
        "To save swabs, the card may offer a blend that's recommended on another color, and you can settle for a blend that has worked. The Report says which jars to mix, and how much to pour if you give their size."
      </p>
      <h3>"What it keeps to"</h3>
      <ul>
        <li>"Blends are whole parts of the solvents that you have on hand."</li>
        <li>"It recommends only a blend that you've tested on that color."</li>
        <li>
          "A blend that moved paint is never proposed there again, and nor is one within 4 points of it. Swelling counts."
        </li>
        <li>
          "It proposes nothing more on a color that has had {advice.most_swabs} trials, counting your own. So it may stop short of a blend that would work."
        </li>
        <li>"Success on one color never clears another."</li>
      </ul>
      <h3>"What it can't know"</h3>
      <p>
        "The chances are rough, and start from an aged natural resin over oil paint. The triangle leaves out evaporation, contact time, acidity and toxicity, and it suits water poorly. Your eye and your judgment come first."
      </p>
      <p>"Records stay in this browser. To keep a copy, save one to a file from the Report."</p>
      <footer><button class="primary" on.click={@is_open = false}>"Close"</button></footer>
    </dialog.Dialog>
  }
}
