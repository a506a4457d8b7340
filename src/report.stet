// Words the results for a supervisor.
import unicode
import ./estimate { Estimate }
import ./line { Line }
import ./order { Purchase, RackSize }
import ./planner { Ending, Plan, Step }
import ./run { Tally }
import ./results { Results, Stretch }
import ./trial { ShiftCount, Trial }

fn show(estimate: Estimate) -> Text {
  if 0.0 < estimate.mean < 0.01 { return "under 0.01" }
  margin = estimate.margin else return estimate.mean.to_fixed(2)
  "{estimate.mean.to_fixed(2)} ± {margin.to_fixed(2)}"
}

fn rounded_mean(total: Int, shifts: ShiftCount) -> Int {
  (2 * total + shifts).floor_div(2 * shifts)
}

// Returns the working, starved, blocked and broken seconds of an average shift. It rounds their
// running totals, since rounding each by itself could gain or lose a second.
fn mean_seconds(total: Tally, shifts: ShiftCount) -> [Int; 4] {
  claim every shift_seconds: Int {
    if total.working + total.starved + total.blocked + total.broken == shifts * shift_seconds {
      result[0] + result[1] + result[2] + result[3] == shift_seconds
    }
  }

  to_working = rounded_mean(total.working, shifts)
  to_starved = rounded_mean(total.working + total.starved, shifts)
  to_blocked = rounded_mean(total.working + total.starved + total.blocked, shifts)
  to_broken = rounded_mean(total.seconds(), shifts)
  [to_working, to_starved - to_working, to_blocked - to_starved, to_broken - to_blocked]
}

fn percent(part: Int, whole: Int) -> Text { "{(100.0 * F64(part) / F64(whole)).to_fixed(1)}%" }

fn machine_table(line: Line, tallies: [Tally], shifts: ShiftCount) -> Text {
  var rows: List<List<Text>> = [
    ["Machine", "Spaces", "Working", "Starved", "Blocked", "Broken", "Time lost", "Scrapped"],
  ]
  for at, machine in line {
    tally = tallies[at]
    spaces = if at == line.size - 1 { "-" } else { "{machine.spaces} of {machine.floor_space}" }
    var row: List<Text> = [machine.name, spaces]
    for seconds in mean_seconds(tally, shifts) { row.push("{seconds.with_commas()}s") }
    row.push(percent(tally.seconds() - tally.working, tally.seconds()))
    row.push((F64(tally.scrapped) / F64(shifts)).to_fixed(2))
    rows.push(row)
  }

  unicode.format_table(rows, [:left, :right, :right, :right, :right, :right, :right, :right])
}

fn heading(trial: Trial) -> Text {
  shifts = trial.shifts().with_noun("shift", "shifts")
  first = "Simulated {shifts} of {trial.shift_seconds.with_commas()}s, with seed {trial.seed}.\n"
  if not trial.keeps_parts() { return first }

  warm_up = trial.warm_up.with_noun("warm-up shift", "warm-up shifts")
  counted = trial.in_a_row.with_noun("counted shift", "counted shifts")
  first + "Each run has {warm_up} and {counted}.\n"
}

fn parts_line(counted: Stretch, trial: Trial) -> Text {
  total = counted.total
  carried_in = if trial.keeps_parts() {
    "{counted.carried_in.with_commas()} carried in + "
  } else {
    ""
  }

  "Parts in all shifts: {carried_in}{total.started.with_commas()} started"
    + " = {total.finished.with_commas()} finished + {total.scrapped().with_commas()} scrapped"
    + " + {total.on_line.with_commas()} on the line\n"
}

fn shift_table(shifts: [Stretch]) -> Text {
  var rows: List<List<Text>> = [
    ["Shift", "Carried in", "Started", "Finished", "Scrapped", "On the line", "Parts a shift"],
  ]
  for at, shift in shifts {
    total = shift.total
    var row: List<Text> = ["{at + 1}"]
    for parts in [
      shift.carried_in,
      total.started,
      total.finished,
      total.scrapped(),
      total.on_line,
    ] {
      row.push(parts.with_commas())
    }

    row.push(show(Estimate.of_counts(shift.finished_by_run)))
    rows.push(row)
  }

  unicode.format_table(rows, [:right, :right, :right, :right, :right, :right, :right])
}

fn line_section(title: Str, line: Line, results: Results, trial: Trial) -> Text {
  counted = results.counted
  "{title}: {show(Estimate.of_counts(counted.finished_by_run, trial.in_a_row))} parts a shift\n\n"
    + machine_table(line, counted.total.tallies, trial.shifts())
    + "\n"
    + parts_line(counted, trial)
    + if trial.in_a_row > 1 { "\n" + shift_table(results.shifts) } else { "" }
}

fn gap_name(line: Line, after: Size) -> Text { "{line[after].name} and {line[after + 1].name}" }

fn step_table(line: Line, steps: [Step]) -> Text {
  var rows: List<List<Text>> = [["Space", "Between", "Extra parts a shift"]]
  for at, step in steps {
    rows.push(["{at + 1}", gap_name(line, step.after), show(step.gain)])
  }

  unicode.format_table(rows, [:right, :left, :right])
}

table ending_note(ending: Ending) -> Str {
  :all_added      => ""
  :floor_is_full  => "\nThere's no floor space for another storage space.\n"
  :no_space_helps => "\nOne more storage space would add no output, wherever it fits.\n"
}

fn total_gain(plan: Plan, trial: Trial) -> Text {
  before = plan.today.counted
  after = plan.new_results.counted
  share = if before.total.finished == 0 {
    ""
  } else {
    " (+{percent(after.total.finished - before.total.finished, before.total.finished)})"
  }

  gain = Estimate.of_gain(before.finished_by_run, after.finished_by_run, trial.in_a_row)
  "Gain: {show(gain)} parts a shift{share}\n"
}

pub fn describe(line: Line, plan: Plan, trial: Trial) -> Text {
  today = heading(trial) + "\n" + line_section("Today", line, plan.today, trial)
  if plan.steps.is_empty() { return today + ending_note(plan.ending) }

  title = "With {plan.steps.size.with_noun("more space", "more spaces")}"
  today
    + "\nAdd storage in this order:\n\n"
    + step_table(line, plan.steps)
    + ending_note(plan.ending)
    + "\n"
    + line_section(title, plan.new_line, plan.new_results, trial)
    + "\n"
    + total_gain(plan, trial)
}

fn purchase_table(line: Line, purchases: [Purchase]) -> Text {
  var rows: List<List<Text>> = [["Between", "Planned", "Racks", "Stands", "Spaces then"]]
  for purchase in purchases {
    var row: List<Text> = [gap_name(line, purchase.after)]
    for count in [purchase.planned, purchase.racks, purchase.stands, purchase.spaces_then] {
      row.push(count.with_commas())
    }

    rows.push(row)
  }

  unicode.format_table(rows, [:left, :right, :right, :right, :right])
}

// Returns the text that follows the report, which is empty if there's nothing to order.
pub fn order_list(line: Line, purchases: [Purchase], rack_size: RackSize) -> Text {
  if purchases.is_empty() { return "" }

  racks = purchases.sum(purchase => purchase.racks).with_noun("rack", "racks")
  stands = purchases.sum(purchase => purchase.stands).with_noun("stand", "stands")
  "\nTo order, in racks of {rack_size}:\n\n"
    + purchase_table(line, purchases)
    + "\nIn all: {racks} and {stands}\n"
}
