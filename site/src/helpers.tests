import test_tabs { BrowserTab, css, wait }
import ./rules/ladybugs { Ladybug }
import ./rules/strip { Face }

// Presses a button for each letter: A pinches up, V pinches down and T turns the paper over.
pub fn play_out(tab: BrowserTab, letters: Str) {
  for letter in letters.chars {
    tab.click(match letter {
      'A' => "Pinch up"
      'V' => "Pinch down"
      else => "Turn over"
    })

    wait(2s)
  }
}

// The face that a drawing shows, so long as all six of its panels agree.
pub fn face_in(tab: BrowserTab, drawing: Str) -> Face? {
  Face.all.first_where(face => tab.count(css("{drawing} [data-face={face.name}]")) == 6)
}

// The ladybugs in a drawing, each with the pat that she's on, as in "ruby 2".
pub fn ladybugs_in(tab: BrowserTab, drawing: Str) -> List<Text> {
  marked_in(tab, drawing, "ladybug")
}

pub fn leaves_in(tab: BrowserTab, drawing: Str) -> List<Text> { marked_in(tab, drawing, "leaf") }

fn marked_in(tab: BrowserTab, drawing: Str, mark: Str) -> List<Text> {
  var found = List<Text>()
  for ladybug in Ladybug.all {
    for place in 0..6 {
      selector = "{drawing} [data-place='{place}'] [data-{mark}={ladybug.name}]"
      if tab.count(css(selector)) > 0 { found.push("{ladybug.name} {place}") }
    }
  }

  found
}

pub fn text_of(tab: BrowserTab, selector: Str) -> Text { tab.texts(css(selector)).join(" | ") }
