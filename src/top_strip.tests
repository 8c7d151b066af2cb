import ./banter { panels_of }
import ./cartoon
import ./notation { Script }
import ./onlooker
import ./progress { Tally, from_panels }
import ./sound
import ./svg { Element }
import ./timing { Stroke }

fn read_back(snapshot: Snapshot, script: Script) -> Element {
  svg.read("<g>{cartoon.draw(snapshot, script).xml()}</g>")
}

test "a four-digit tally stands apart from the banner" {
  source = "in: /{"u".repeat(600)}\nout: {"u".repeat(600)}"
  panel = read_back(from_panels(panels_of(source))[1199], notation.parse(source))
  expect panel.one("point").text == "OUTSIDE +2" and panel.one("tally").text == "1198 : 1200"
  expect onlooker.edges(panel.named("rect")[0]).1 < onlooker.edges(panel.one("tally")).0
}

// No duet that's saved has more ticks, or more panels, and a panel gives at most two points.
const most_ticks = 243_478

test "no longer duet can be saved, even at the fastest tempo" {
  expect sound.header(most_ticks, 300) succeeds
  expect sound.header(most_ticks + 1, 300) fails
}

// All digits are equally wide, so these make every width of beats, number and tally.
const beat_numbers = [1, 10, 100, 1000, 10_000, 100_000]
const scores = [0, 10, 100, 1000, 10_000, 2 * most_ticks]

fn with_each_strip(check: fn(Element)) {
  script = notation.parse("in: u")
  ticks = beat_numbers.flat_map(beat => [2 * beat - 2, 2 * beat - 1]) + [most_ticks - 1, most_ticks]
  tallies = [0, 2 * most_ticks].flat_map(inside => scores.map(outside => Tally { inside, outside }))
  (inside, outside) = each((some(1), some(0)), (some(0), some(1)), (some(0), some(0)), (none, none))
  for at, start in ticks {
    for end in ticks[at + 1..] {
      panel = Panel { start, end, inside: u_from(inside), outside: u_from(outside) }
      for tally in tallies {
        snapshot = Snapshot { number: start + 1, panel, previous: none, tally, blush: 0 }
        check(read_back(snapshot, script))
      }
    }
  }
}

fn u_from(start: Size?) -> Stroke? {
  Stroke { letter: :u, start: try start, end: most_ticks, line: 0, position: 0 }
}

test "the number, the beats, the banner and the tally stand apart, whole and readable" {
  with_each_strip(panel => {
    (number, beats, tally) = (panel.one("number"), panel.one("beat"), panel.one("tally"))
    banners = panel.named("rect")
    (number_left, number_right) = onlooker.edges(number)
    var in_order: List<F64> = [
      0.0,
      number_left,
      number_right,
      panel.named("path")[0].numbers("d")[6],
    ]
    in_order.extend([onlooker.edges(beats).0, onlooker.edges(beats).1])
    if banners.first() is some(banner) {
      (outer, inner) = (onlooker.edges(banner), onlooker.edges(panel.one("point")))
      in_order.extend([outer.0, inner.0, inner.1, outer.1])
    }

    in_order.extend([onlooker.edges(tally).0, onlooker.edges(tally).1, F64(cartoon.width)])
    for at in 1..in_order.size { expect in_order[at - 1] < in_order[at] }
    expect panel.named("text").all(text => text.numbers("font-size")[0] >= 11.0)

    // If their usual sizes and places leave the banner clear, nothing moves or shrinks.
    has_room = 60.0 + onlooker.text_width(beats.text, 13.0, is_bold: false) < 194.0
      and 300.0 < 368.0 - onlooker.text_width(tally.text, 16.0, is_bold: true)
    if has_room or banners.is_empty() {
      expect (beats.get("font-size"), tally.get("font-size")) == ("13", "16")
      expect banners.all(banner => onlooker.edges(banner) == (194.0, 300.0))
      expect panel.all("point").all(words => words.get("font-size") == "13")
    }
  })
}
