// Whatever she presses, each color's log has to be just what she was shown and what she answered,
// and a blend of her own has to stay on its color's card until it's recorded.
import random { Rng }
import test_tabs { BrowserTab, css, open_tab }
import ./rules/trial { PaintResult, VarnishResult }
import ./steps { answer, strike, text_of }

with test_tabs

table Color | label: Str {
  jug       | "White jug"
  lemons    | "Lemons"
}

type Move =
  | choose(Color)
  | answer(VarnishResult, PaintResult)
  | mix_her_own
  | strike_first
  | read_report
  | reload

// The blend on the card, whether it's the guide's or hers, written as the log would have it.
fn blend_shown(tab: BrowserTab) -> Text {
  portions = if tab.count(css(".mixer")) > 0 {
    portions_in(tab, ".mixer li:not(.unused) output", ".mixer li:not(.unused) > span")
  } else {
    portions_in(tab, ".recipe .amount b", ".recipe .name")
  }

  if portions is [(_, name)] { return "{name}, neat" }
  portions.map(((parts, name)) => "{parts} {name}").join(" : ")
}

fn portions_in(tab: BrowserTab, parts: Str, names: Str) -> List<(Text, Text)> {
  (amounts, solvents) = (tab.texts(css(parts)), tab.texts(css(names)))
  List.filled_by(amounts.size, i => (amounts[i], solvents[i]))
}

fn log_of(tab: BrowserTab) -> List<Text> {
  columns = [2, 6, 7].map(n => tab.texts(css(".trial-log tbody tr > :nth-child({n})")))
  List.filled_by(columns[0].size, i => columns.map(column => copy column[i]).join(" / "))
}

fn expect_logs_to_follow(moves: [(Bool, Move)]) {
  (first, second) = (open_tab("/"), open_tab("/"))
  var logs = Map<Text, List<Text>>()

  // What she has set out in each tab for each color, and hasn't yet recorded.
  var own_blends = Map<(Bool, Text), Text>()
  for (is_in_first, move) in moves {
    tab = if is_in_first { first } else { second }
    color = text_of(tab, ".next-step hgroup p")
    match move {
      :choose(chosen) => tab.click(chosen.label)
      :answer(varnish, paint) => if tab.count(css(".answers")) > 0 {
        blend = blend_shown(tab)
        expect tab.attribute(css(".answers"), "aria-label") == "{blend} on {color}"
        answer(tab, varnish.label, paint.label)
        logs.get_or_insert(color, []).push("{blend} / {varnish.label} / {paint.label}")
        _ = own_blends.swap_remove((is_in_first, color))
      }
      :mix_her_own => {
        if tab.count(css(".mixer")) == 0 { tab.click("Test a blend of my own") }
        tab.click("More Ethanol")
        own_blends[(is_in_first, color)] = blend_shown(tab)
      }
      :strike_first => if edit logs.get(color) is some(log) and not log.is_empty() {
        strike(tab, 1)
        log.remove(0)
      }
      :read_report => for screen in ["Report", "Testing"] { tab.click(screen) }
      :reload => tab.reload()
    }

    own_shown = if tab.count(css(".mixer")) > 0 { some(blend_shown(tab)) } else { none }
    expect own_shown == own_blends.get((is_in_first, text_of(tab, ".next-step hgroup p")))
  }

  for color in Color.all {
    first.click(color.label)
    expect log_of(first) == (logs.get(color.label) else [])
  }
}

test "two tabs take turns on two colors, with the guide's blends and her own" {
  set_time_limit(2m)
  expect_logs_to_follow([
    (true, :answer(:untouched, :sound)),
    (false, :choose(:lemons)),
    (false, :mix_her_own),
    (true, :answer(:softened, :sound)),
    (false, :answer(:lifted, :swelled)),
    (true, :mix_her_own),
    (false, :choose(:jug)),
    (false, :strike_first),
    (true, :answer(:lifted, :on_swab)),
  ])
}

fn random_move(edit rng: Rng) -> Move {
  match rng.below(11) {
    0..=1 => :choose(Color.all[rng.below(2)])
    2..=3 => :mix_her_own
    4 => :strike_first
    5 => :reload
    6 => :read_report
    else => :answer(VarnishResult.all[rng.below(3)], PaintResult.all[rng.below(3)])
  }
}

test "in any order, in two tabs, answers land on the blend and the color that were shown" {
  set_time_limit(2m)
  var rng = random.new(each(0..6))
  expect_logs_to_follow(List.filled_by(20, _ => (rng.below(2) == 0, random_move(edit rng))))
}
