// areas [--tolerance MM] [--loose-ends] [PLAN]
//
// Reads a plan from a file or standard input, and prints each floor's area schedule.
import cli
import io
import system
import ./loose_ends
import ./plan { Floor }
import ./report
import ./schedule { Schedule }
import ./units { Millimetres }

type Tolerance = Millimetres where 0 <= it <= 10_000_000_000

// Prints the net and gross area of each room in a floor plan. A plan has these lines, in mm:
//
//   floor NAME
//   wall X1 Y1 X2 Y2 THICKNESS
//   opening X1 Y1 X2 Y2 [THICKNESS]
//   divider X1 Y1 X2 Y2
//   room X Y NAME
//   void X1 Y1 X2 Y2 ...
//   outside X Y
//
// An opening is a door or a window, and is measured as a wall. With no THICKNESS, it takes that of
// the wall that it continues. A divider is a line of no thickness that splits an enclosed space.
// An outside mark makes the space at that point open air, as for a courtyard or a light well.
//
// Exits with 1 if some room couldn't be given an area.
data Options {
  plan: cli.FileOrDash?,      // the plan, which is otherwise read from standard input
  tolerance: Tolerance = 10,  // close gaps that are no wider than this
  lists_loose_ends: Bool,     // list the ends of walls, openings and dividers that meet nothing
}

Options is cli.Cli {
  plan as "PLAN", tolerance as "-t --tolerance MM", lists_loose_ends as "--loose-ends"
}

const rooms_flagged = 1
const bad_input = 2
const output_lost = 3

fn stop(exit_code: u8, message: Str) -> u8 {
  io.report(exit_code, "areas: {system.unquoted_line(message)}")
}

fn main() -> u8 {
  // The plan is measured with the user's tolerance.
  claim before print_schedules(floors, tolerance, _) {
    any plan.parse(_) returned parsed { identical(floors, parsed) }
      and any cli.read<Options>(_, _, _, _, _) returned options {
        tolerance == options.tolerance.units
      }
  }

  // Any plan that has a floor is printed, and nothing else is.
  claim after plan.parse(_) returned floors {
    floors.is_empty() or any print_schedules(_, _, _) returned exit_code { result == exit_code }
  }

  claim print_schedules.calls.size <= 1
  claim never uses Stdout except [print_schedules, cli.read, cli.report]

  options = cli.read<Options>("areas") catch e { return cli.report(e) }
  input = io.reader_or_stdin(options.plan?.path()).read_all() catch e {
    return stop(bad_input, "{e}")
  }

  text = input.utf8() else return stop(bad_input, "the plan isn't UTF-8 text")
  floors = plan.parse(text) catch bad {
    return stop(bad_input, "line {bad.number}: {bad.mistake.message}")
  }

  if floors.is_empty() { return stop(bad_input, "the plan has no floors") }

  print_schedules(floors, options.tolerance.units, options.lists_loose_ends)
}

fn print_schedules(floors: [Floor], tolerance: Int, lists_loose_ends: Bool) -> u8 {
  claim (result == output_lost) == (io.with_stdout failed _)
  claim result == output_lost or any report.render(schedules, _) returned page {
    io.printed() == page.bytes
      and schedules.size == floors.size
      and every i, floor in floors {
        identical(schedules[i], Schedule.of(floor, tolerance))
          and schedules[i].adds_up()
          and schedules[i].accounts_for(floor.labels)
      }
      and result == if schedules.any(floor => floor.flags.size > 0) { 1 } else { 0 }
  }

  schedules = floors.map(floor => Schedule.of(floor, tolerance))
  loose = floors.map(floor => if lists_loose_ends { loose_ends.find(floor, tolerance) } else { [] })
  io.with_stdout(add => add(report.render(schedules, loose))) catch e {
    return stop(output_lost, "the output is incomplete: {e}")
  }

  if schedules.all(floor => floor.flags.is_empty()) { 0 } else { rooms_flagged }
}
