// What the editor says.
import ./making/easel { Easel }
import ./making/faults { Fault, longest_name, max_links, min_ledges }
import ./rules/ledges { Ledges, letter, max_ledges }
import ./rules/season { arm_count }
import ./words { listed }

pub fn instruction(easel: Easel) -> Text {
  match (easel.refusal, easel.tool, easel.chosen) {
    (some(:no_letter_left), _, _) =>
      "A cave has {max_ledges} ledges at most. Remove one to add another."
    (some(:no_arm_left), _, _) => "All eight arms are placed. Lift one first."
    (_, :ledges, some(ledge)) =>
      "Tap where {letter(ledge)} should go, or move it with the arrow keys."
    (_, :ledges, none) => "Drag a ledge to move it, or tap the rock to add one."
    (_, :links, some(ledge)) => "Tap a ledge to link it to {letter(ledge)}, or to unlink it."
    (_, :links, none) => "Tap two ledges to link or unlink them."
    (_, :arms, _) => "Tap a ledge to put an arm on it, or to lift its arm."
    (_, :eraser, _) => "Tap a ledge to remove it, with its links and its arm."
  }
}

pub fn complaint(fault: Fault) -> Text {
  match fault {
    :too_few_ledges(count) => "It needs at least {min_ledges} ledges, and has {count}."
    :too_many_links(count) => "It can have {max_links} links at most, and has {count}."
    :cut_off(named) => "The cave isn't all joined up: {are(named)} cut off from the rest."
    :wrong_arms(count) => "It needs {arm_count} arms, and has {count}."
    :out_of_reach(named) => "{are(named)} out of reach of every arm."
    :off_the_board(named) => "{are(named)} off the board."
    :over_the_mother(named) => "{are(named)} over the mother."
    :overlapping(named) => "{are(named)} each over another ledge."
    :link_through(from, to, crossed) =>
      "The link from {letter(from)} to {letter(to)} goes through {listed(crossed, "and")}."
    :bad_name => "It needs a name of 1 to {longest_name} characters."
  }
}

fn are(named: Ledges) -> Text {
  listed(named, "and") + if named.size() == 1 { " is" } else { " are" }
}

test complaint {
  :too_few_ledges(8)                            => "It needs at least 9 ledges, and has 8."
  :over_the_mother(ledges.ledges_named("C"))    => "C is over the mother."
  :overlapping(ledges.ledges_named("AB"))       => "A and B are each over another ledge."
  :link_through(1, 4, ledges.ledges_named("C")) => "The link from B to E goes through C."
}
