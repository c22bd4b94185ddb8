// The words of the warning before a draw, and of the news in spring.
import ../winter { Winter }

pub type Tone = calm | tense | grim
pub data Notice { tone: Tone, headline: Text, detail: Text }

pub fn warning_notice(now: Winter) -> Notice {
  forage = now.forage
  owls = forage.owls_out.with_noun("owl", "owls")
  standing = "{owls} out, {forage.unused_tunnels.with_noun("unused tunnel", "unused tunnels")}."
  advice = if forage.bag.has_moss() { "" } else { " There's no moss left, so go home." }
  (tone, headline, outlook) = match forage.warning() {
    :clear => (Tone.calm, "All clear", "Too few owls are left for a disaster.")
    :safe(spare) => (
      Tone.calm,
      "The next draw is safe",
      "You can survive {spare.with_noun("more owl", "more owls")}.",
    )
    :risky(fatal, total) => (
      Tone.tense,
      "{fatal} in {total} chance of disaster ({percent(fatal, total)}%)",
      "One more owl leaves you with {now.colony_after_disaster()} lemmings.",
    )
  }

  Notice { tone, headline, detail: "{standing} {outlook}{advice}" }
}

pub fn spring_notice(ended: Winter) -> Notice {
  (before, after) = (ended.colony, ended.spring_colony())
  change = if after == before {
    "holds at {after}"
  } else {
    "{if after > before { "grows" } else { "falls" }} from {before} to {after}"
  }

  if ended.forage.is_disaster() {
    stored = ended.forage.stored
    detail = if stored > 0 {
      "{stored} stored moss saves {ended.young()} young, and the colony {change}."
    } else {
      "The young are lost, and the colony {change}."
    }

    return Notice { tone: :grim, headline: "Disaster! The third owl strikes", detail }
  }

  detail = "{ended.survivors()} adults and {ended.young()} young see the spring."
  Notice { tone: :calm, headline: "The colony {change}", detail }
}

// Rounds to the nearest, except that only a certainty is 100.
fn percent(part: Int, whole: Int) -> Int {
  if part == whole { 100 } else { min((200 * part + whole) / (2 * whole), 99) }
}

expect [percent(1, 3), percent(2, 3), percent(400, 401), percent(7, 7)] == [33, 67, 99, 100]
