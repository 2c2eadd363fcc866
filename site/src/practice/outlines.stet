// The shapes of the practice painting, on a canvas that's 300 by 250.
import ./still_life { Subject }

pub table outline(subject: Subject) -> Str {
  :wall    => "M0 0H300V250H0Z"
  :curtain => "M0 0H128C122 44 84 92 42 118C50 138 52 160 50 182H0Z"
  :cloth   => "M74 172C110 166 190 168 236 172C240 180 232 188 230 196C232 216 226 232 214 244C196 236 180 248 160 241C138 234 118 247 98 239C84 236 70 240 58 232C64 218 58 206 60 196C62 186 66 178 74 172Z"
  :jug     => "M150 62C160 60 166 66 178 65C186 65 192 63 197 64C193 76 191 86 194 96C208 106 217 120 217 138C217 156 207 170 199 177L201 183C188 188 166 188 153 183L155 177C146 170 136 156 136 138C136 120 146 106 160 96C163 84 160 72 150 62ZM196 72C222 62 240 76 236 100C234 114 226 124 217 130L215 121C223 115 228 108 229 98C231 80 216 73 194 81Z"
  :lemons  => "M76 176C79 175 80 172 82 168C90 153 116 150 128 163C131 166 134 166 137 169C137 173 133 174 131 178C124 193 96 197 84 184C81 182 77 181 76 176ZM226 176C226 164 236 156 246 157C258 158 266 167 264 178C262 188 253 192 244 191C234 191 226 186 226 176Z"
}

// Each subject has room for this many test spots, in rows of four.
pub const most_spots = 12

pub fn spot(subject: Subject, position: Int) -> (Int, Int) {
  (x, y) = first_spot(subject)
  (x + position % 4 * 10, y + position / 4 * 10)
}

table first_spot(subject: Subject) -> (Int, Int) {
  :wall    => (222, 24)
  :curtain => (30, 32)
  :cloth   => (128, 206)
  :jug     => (160, 128)
  :lemons  => (92, 166)
}
