import test_tabs { BrowserTab, css }
import ../bag { Token }
import ../finds { Find }
import ../journal { Journal, Move, Tundra }
import ../helpers {
  begin_winter, draw, end_winter, open_game, open_spring, open_summer, pick, shown,
}
import ../samples { late_boom, sky_full_of_owls }
import ../save_helpers { open_save, save_text, store_save }

test "the scene has the owls that are in the bag, those that are out, and the nests"
    with test_tabs {
  tab = open_game()
  expect tab.count(css(".flying")) == 4
  draw(tab, 8)
  expect [".flying", ".landed", ".nest"].map(part => tab.count(css(part))) == [1, 2, 3]
}

// The young in each nest of the picture.
fn young_per_nest(tab: BrowserTab) -> List<Int> {
  List.filled_by(
    tab.count(css(".nest")),
    i => tab.count(css(":nth-child({i + 1} of .nest) ellipse")),
  )
}

test "the spring has the winter's nests and their young, and new nests come in summer"
    with test_tabs {
  tab = open_spring(11)
  expect young_per_nest(tab) == [9, 9, 9]
  tab.press("4")
  expect young_per_nest(tab) == [6, 6, 6]
  end_winter(tab)
  expect young_per_nest(tab) == [0, 0, 0, 0]
}

test "a colony that shrinks keeps its nests through the spring" with test_tabs {
  (draws, young) = each((3, 2), (12, 0))
  tab = open_game()
  draw(tab, draws)
  tab.press("h")
  expect tab.is_visible("Spring 1") and young_per_nest(tab) == [young, young, young]
}

test "a boom's spring fills the picture's 18 nests with 9 young each, and no more" with test_tabs {
  boom = late_boom()
  last_summer = boom.moves.find_last_where(move => move == :leave_spring) else panic("no summer")
  played = Journal { ..boom, moves: copy boom.moves[..last_summer] }
  tab = open_save(save_text(played))
  expect tab.count(css(".nest")) == 18 and tab.count(css(".nest ellipse")) == 18 * 9
}

test "the bag and the forecast list every owl, when there are more than the scene has room for"
    with test_tabs {
  played = sky_full_of_owls()
  last_year = played.replay().past.last() else panic("no year was played")
  owls = 4 + last_year.winter.colony / 10
  tab = open_game()
  store_save(tab, save_text(played))
  expect tab.count(css(".flying")) < owls
  expect shown(tab, ".bag .owl b") == "{owls}"
  expect shown(tab, ".forecast b") == "{owls} owls | The end"
  expect shown(tab, ".owls [data-year='10'] text") == "{owls}"
}

fn walkers_and_nests(tab: BrowserTab) -> (Int, Int) {
  (tab.count(css(".hop")), tab.count(css(".nest")))
}

test "the summer has a walker for every three that would leave, and nests for the rest"
    with test_tabs {
  tab = open_summer()
  pick(tab, "send")
  expect tab.value("Lemmings to send away") == "17" and walkers_and_nests(tab) == (6, 3)
  tab.type("Lemmings to send away", "1")
  expect walkers_and_nests(tab) == (1, 6)
  tab.type("Lemmings to send away", "31")
  expect walkers_and_nests(tab) == (11, 1)
  pick(tab, "dig")
  expect walkers_and_nests(tab) == (0, 6)
}

test "a disaster's spring has its own sky, and the bag's list dims what has run out"
    with test_tabs {
  is_disaster = each(false, true)
  tab = open_game()
  draw(tab, 11)
  if is_disaster { draw(tab, 1) } else { tab.click("Go home") }
  expect tab.count(css(".scene.spring")) == 1 and tab.count(css(".struck")) == Int(is_disaster)
  dimmed = Token.all.filter(token => tab.count(css(".bag .gone.{token.name}")) == 1)
  expect dimmed == if is_disaster { [:tunnel, :owl] } else { [:tunnel] }
}

fn numbers_in(tab: BrowserTab, selector: Str) -> List<Int> {
  shown(tab, selector).words().list().filter_map(word => word.to_int())
}

// The picture has room for 18 nests, and 9 young in each.
fn expect_picture_to_match_words(tab: BrowserTab, played: Journal) {
  store_save(tab, save_text(played))
  (nests, young) = match numbers_in(tab, ".turn header p") {
    [colony, _] if played.replay().season == :summer => ((colony + 5) / 6, 0)
    [_, nests, ..] => (nests, numbers_in(tab, ".turn .colony")[0] / nests - 2)
    else => panic("the colony isn't described")
  }

  expect young_per_nest(tab) == List.filled(min(nests, 18), min(young, 9))
}

test "in any season of any game, the picture has the nests and young that the words give" (
  tundra: Tundra,
  years: [(u8, Find, Bool); 4],
  shown_year: u8,
) with test_tabs {
  set_time_limit(120s)
  tab = open_game()
  var played = Journal { tundra }
  for year, (draws, find, breeds) in years {
    for _ in 0..draws % 16 { played.add(:draw) }
    for move in [
      Move.go_home,
      :buy(find),
      :leave_spring,
      :follow(if breeds { :breed } else { :dig }),
    ] {
      if year == Int(shown_year % 4) { expect_picture_to_match_words(tab, played) }
      played.add(move)
    }
  }
}

fn expect_whole_nests(tab: BrowserTab, count: Int) {
  (picture, nests) = (tab.bounding_box(css(".scene")), tab.bounding_boxes(css(".nest")))
  expect nests.size == count
  expect nests.all(nest => nest.y + nest.height <= picture.y + picture.height)
}

test "both rows of nests show whole from 1280 by 800 up, with the buttons still in sight"
    with test_tabs {
  set_time_limit(120s)
  tab = open_summer()
  tab.resize(1280, 800)
  pick(tab, "breed")
  expect_whole_nests(tab, 11)
  begin_winter(tab)
  for height in [800, 842, 843, 900] {
    tab.resize(1280, height)
    expect_whole_nests(tab, 11)
    panel = tab.bounding_box(css(".turn"))
    expect tab.bounding_box(css(".masthead")).y >= 0.0 and panel.y + panel.height <= F64(height)
  }
}
