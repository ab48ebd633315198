import json
import server/scenarios { Reply }
import ./helpers/requests { save_draft }
import ./helpers/scenes { cpi, set_up_office, signed_in, with_server }

type Place = series_title | source_title | headline

fn Place.read(self) -> Text {
  path = match self {
    :series_title => "/series"
    :source_title => "/sources"
    :headline => "/releases/cpi/2027-02/draft"
  }

  signed_in("bo").get(path).body
}

fn Place.write(self, words: Str) -> Reply {
  source = json.object().put("title", words).put("frequency", "monthly").put("usual_delay_days", 5)
  match self {
    :series_title => {
      signed_in("bo").put("/series/cpi", cpi.replace(`"Consumer prices"`, json.quote(words)))
    }
    :source_title => signed_in("bo").put("/sources/prices", source.finish())
    :headline => save_draft("bo", "cpi/2027-02", words, none)
  }
}

test "a title or a headline needs a letter or a digit that shows" with scenarios {
  place = each(Place.all)
  with_server(() => {
    set_up_office()
    before = place.read()
    for words in ["\u{200b}", "\u{3164}", "..."] {
      expect place.write(words).status() == 400 and place.read() == before
    }

    words = each("物価", "2.4%")
    expect place.write(words).status() == 200 and place.read().contains(words)
  })
}
