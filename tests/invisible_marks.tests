// Invisible marks that are pasted in front of the text.

import locator { Classifier, Options }
import ./helpers { classifier_for, dialog, dropped_in_front }

// Returns the whole exchange when there's no such file.
fn pasted(typed: Str) -> Text { dialog(classifier_for(), typed, "no") }

test pasted {
  "\u{feff} ./a"                    => "./a"
  "\u{a0}https://a.com/r?token=abc" => "https://a.com/r?token=abc"
  "\u{200b}how to cook"             => "path ./how to cook? no, search:how to cook"
  "\u{202a}"                        => "refused: nothing was typed"
  "a b\u{202c}"                     => "path ./a b\u{202c}? no, search:a b\u{202c}"
  "search:\u{200b}a"                => "search:\u{200b}a"
  "wiki:\u{200b}a"                  => "https://wiki.test/\u{200b}a"
}

test "a path from Windows's Properties dialog is that path, and nothing is asked" {
  expect classifier_for(path_style: :windows).classify("\u{202a}" + `C:\Users\ann\a.pdf`)
      is :done(:decided(winner))
    and winner.evidence is :explicit
    and winner.location is :path(path)
    and path.text == `C:\Users\ann\a.pdf`
}

test "after ./ a name keeps its mark" {
  expect classifier_for().classify("./\u{feff}a") is :done(:decided(winner))
    and winner.location is :path(path)
    and path.names == ["\u{feff}a"]
}

test "any mix of marks and whitespace in front changes no reading and no question" {
  set_time_limit(120s)
  classifier = classifier_for(path_style: each(:unix, :windows))
  text = each(
    "",
    "./a ",
    `C:\a`,
    `"/a b"`,
    "~ann/a",
    "<https://a.test>.",
    "(https://a.test)",
    "wiki:a",
    "a.com/b",
    "me@box:22",
    "ann:secret@a.test",
    "team/repo",
    "\u{2003}a\u{200b}",
  )

  for first in dropped_in_front.chars {
    for second in dropped_in_front.chars {
      typed = "{first}{second}{first}{text}"
      expect classifier.readings(typed) == classifier.readings(text)
      expect dialog(classifier, typed, "no") == dialog(classifier, text, "no")
    }
  }
}

test "no other character is dropped from the front" {
  set_time_limit(120s)
  classifier = Classifier.new(Options { forms: [:path] })
  for code in 1..=0xffff {
    character = Char.of(u32(code)) else continue
    expect (dialog(classifier, "{character}a") == "./a") == dropped_in_front.contains("{character}")
  }
}
