import ../game { Game }
import ../outlook { safe_moss }
import ../summer { Plan }
import ../winter { nests_for, pair }

// What next winter would make of the colony, with the draft plan if there is one.
pub view Prospects(current: Game, draft: Plan?) {
  colony = current.next_colony(draft)
  moss = safe_moss(current.next_bag(draft))
  spring = (F64(nests_for(colony)) * (F64(pair) + moss)).round()

  <p class="prospects" class.lean={spring < F64(colony)}>
    "With no risks taken, winter {current.year() + 1} averages {moss.to_fixed(1)} moss: "
    <b>"{colony} lemmings become about {spring.to_fixed(0)}."</b>
  </p>
}
