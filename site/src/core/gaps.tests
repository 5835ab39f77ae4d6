import ./helpers { listing_of }
import ./listing { Listing }

const folders: List<Text> = ["/", "/A/", "/A/B/", "/A/B/C/", "/A/D/", "/E/"]

fn a_file_in_each() -> Listing {
  lines = folders[2..].map(folder => "1 2026-12-01 .{folder}f.txt")
  listing_of(lines.map(line => line[..]))
}

fn gaps_of(plan: Plan) -> List<Gap> {
  find_gaps(plan, survey.survey(plan, a_file_in_each().entries))
}

test "ticking each folder in a folder leaves a blind spot in the outer one" {
  var plan = Plan()
  plan.tick_folder("/A/B/")
  plan.tick_folder("/A/D/")
  expect gaps_of(plan).map(gap => (gap.folder, gap.kind))
    == [("/A/", :looks_ticked), ("/", :partly_ticked), ("/E/", :left_out)]
  plan.tick_folder("/")
  expect gaps_of(plan) == []
}

test "a vital folder isn't hidden by the gap that it's in" {
  var plan = Plan()
  plan.set_vital("/A/B/", true)
  expect gaps_of(plan).map(gap => (gap.folder, gap.kind)) == [("/A/B/", :vital), ("/", :left_out)]
}

test "a folder that's no longer listed is a gap if it's unticked, or vital and not ticked" {
  var plan = Plan()
  plan.tick_folder("/A/")
  plan.untick_folder("/A/Emptied/")
  plan.set_vital("/Inbox/", true)
  expect gaps_of(plan).map(gap => (gap.folder, gap.kind))
    == [("/Inbox/", :vital), ("/", :partly_ticked), ("/A/Emptied/", :left_out), ("/E/", :left_out)]
}

test "a folder isn't said to miss everything if it holds a ticked one that's empty" {
  var plan = Plan()
  plan.tick_folder("/E/Inbox/")
  expect gaps_of(plan).map(gap => (gap.folder, gap.kind))
    == [("/", :partly_ticked), ("/E/", :partly_ticked), ("/A/", :left_out)]
}

type Place = Int where 0 <= it < 6
type Step = tick(Place) | untick(Place) | tick_contents(Place) | mark(Place)

test "every place that would miss a new file is reported, and no other" (steps: List<Step>) {
  var plan = Plan()
  for step in steps {
    match step {
      :tick(at) => plan.tick_folder(folders[at])
      :untick(at) => plan.untick_folder(folders[at])
      :tick_contents(at) => plan.tick_contents(folders[at], a_file_in_each().paths())
      :mark(at) => plan.set_vital(folders[at], true)
    }
  }

  gaps = gaps_of(plan)
  for gap in gaps { expect not plan.is_ticked("{gap.folder}new.txt") }
  for folder in folders.filter(it => not plan.is_ticked("{it}new.txt")) {
    round = gaps.filter(gap => folder.starts_with(gap.folder))
    expect round.any(gap => gap.folder == folder or gap.kind != :partly_ticked)
    expect round.any(gap => gap.kind == :vital) == plan.is_vital(folder)
  }
}
