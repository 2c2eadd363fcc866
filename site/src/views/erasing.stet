// The one way to erase trials: she's asked first, and told if her yes came too late.
import widgets/dialog
import widgets/toasts
import ../collection { PaintingId }
import ../rules/painting { Area, AreaId, Outcome, Painting }
import ../rules/trial { Trial }
import ../studio
import ../studio/edits
import ../studio/unreadable

// Each case holds what she was shown, since another tab may change it while the question is open.
pub type Erasure =
  | trial(area: AreaId, position: Int, shown: List<Trial>)
  | area(id: AreaId, shown: Area)
  | painting(shown: Painting)
  | practice(shown: Painting)
  | unreadable_records(shown: Text)

data Question {
  title: Text,
  detail: Text,
  accept: Text,
  if_late: Text,
  is_destructive: Bool = true,
}

// Returns whether she said yes, in time or not.
pub fn ask(take erasure: Erasure) -> ignorable Bool {
  // Another painting may be open by the time that she answers.
  asked_about = studio.painting_id
  question = question_for(erasure)
  is_sure = await dialog.confirm(
    question.title,
    detail: question.detail,
    accept: question.accept,
    is_destructive: question.is_destructive,
  )

  if not is_sure { return false }
  if carry_out(erasure, asked_about) != :saved { toasts.show(question.if_late, kind: :error) }
  true
}

fn carry_out(erasure: Erasure, painting: PaintingId) -> Outcome {
  match erasure {
    :trial(area, position, shown) => edits.strike(painting, area, position, shown)
    :area(id, shown) => edits.remove_area(painting, id, shown.trials)
    :painting(shown) => edits.remove_painting(painting, shown)
    :practice(shown) => edits.restart_practice(shown)
    :unreadable_records(shown) => unreadable.erase_set_aside(shown)
  }
}

fn question_for(erasure: Erasure) -> Question {
  match erasure {
    :trial(_, position, shown) => Question {
      title: "Strike trial {position + 1}?",
      detail: "Do this only if it was entered by mistake. {after_striking(shown[position])}",
      accept: "Strike it",
      if_late: "Nothing was struck, since the trials changed in another tab.",
    }
    :area(_, shown) => Question {
      title: "Remove “{shown.name}”?",
      detail: "It has {shown.trials.size.with_noun("trial", "trials")}, and the guide will forget what was learned there.",
      accept: "Remove it",
      if_late: "Nothing was removed, since the trials changed in another tab.",
    }
    :painting(shown) => Question {
      title: "Delete “{shown.title}”?",
      detail: "All of its trials will be erased from this browser.",
      accept: "Delete it",
      if_late: "Nothing was deleted, since the trials changed in another tab.",
    }
    :practice(_) => Question {
      title: "Start the practice over?",
      detail: "Its trials and solvents go back to how they began.",
      accept: "Start over",
      if_late: "It wasn't started over, since the trials changed in another tab.",
      is_destructive: false,
    }
    :unreadable_records(_) => Question {
      title: "Erase the records that couldn't be read?",
      detail: "Someone may be able to recover their trials, if you save them to a file first.",
      accept: "Erase them",
      if_late: "Nothing was erased, since those records changed in another tab.",
    }
  }
}

fn after_striking(trial: Trial) -> Text {
  if trial.moved_paint() {
    "It moved paint. Once it's struck, the guide may propose that blend here again."
  } else {
    "The guide will go on as if it had never been made."
  }
}
