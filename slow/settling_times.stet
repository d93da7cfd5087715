// Measures how long the built program takes to settle random towns, for the table in README.md. It
// takes some minutes, and writes each town's files to the working folder:
//
//     stet build -o tmp/tourplan && cd tmp && PROGRAM=./tourplan stet run ../slow/settling_times.stet
import /src/routes { cut_off_places }
import /test/command { Answer, answer_for }
import /test/guide { follow }
import /test/towns { hard_town, random_town, with_lunch_between }

const towns_of_each_size = 12

type Kind = easy | hard

fn measure(kind: Kind, stop_count: Int, has_lunch: Bool) {
  var settled_in = List<Duration>(), tried = 0, seed: u64 = 0
  while tried < towns_of_each_size {
    seed += 1
    town = if kind is :hard { hard_town(seed, stop_count) } else { random_town(seed, stop_count) }
    tour = if has_lunch { with_lunch_between(12 * 60, 14 * 60, town) } else { town }
    if not cut_off_places(tour).is_empty() { continue }  // That would be a smaller town.

    Answer { output, took } = answer_for(tour, in_usual_time: true)
    if output.starts_with("Nothing fits") { continue }
    _ = follow(output, tour)
    tried += 1
    if output.contains("No plan has more") { settled_in.push(took) }
  }

  seconds = settled_in.sorted().map(took => took.float_seconds().to_fixed(1))
  day = if has_lunch { "with lunch" } else { "no lunch" }
  Console.print(
    "{stop_count} stops, {kind}, {day}: {seconds.size} of {tried} in {seconds.join(" ")} s"
  )
}

fn main() {
  for stop_count in [12, 15, 18, 20, 25] {
    for kind in Kind.all {
      for has_lunch in [false, true] { measure(kind, stop_count, has_lunch) }
    }
  }
}
