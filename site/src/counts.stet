// The head count beside the capped count. Each ballot is a block as wide as its weight, and all
// four bars share a scale, so a capped employer's blocks can be seen to shrink.
import ../../share/figures { Count, Votes }
import ../../share/tally { Bloc }

data Block { weight: F64, is_capped: Bool }

// `eligible` is how many could vote, and sets the scale.
pub view TwoCounts(blocs: [Bloc], eligible: Int, lacks_quorum: Bool) {
  live counts = figures.counts(blocs)
  live largest_first = blocs.sorted_by(bloc => -bloc.voters())
  live scale =
    max(F64(eligible / 2 + 1), max(@counts.heads.yes.approximate, @counts.heads.no.approximate))

  <div class="counts">
    <CountPanel
      note="one vote each"
      count={@counts.heads}
      blocs={@largest_first}
      scale={@scale}
      applies_cap={false}
    />
    <CountPanel
      note={if lacks_quorum { "needs a quorum" } else { "decides the vote" }}
      count={@counts.capped}
      blocs={@largest_first}
      scale={@scale}
      applies_cap={true}
    />
  </div>
}

view CountPanel(note: Str, count: Count, blocs: [Bloc], scale: F64, applies_cap: Bool) {
  live yes_blocks = blocs.flat_map(bloc => List.filled(bloc.yes, block(bloc, applies_cap)))
  live no_blocks = blocs.flat_map(bloc => List.filled(bloc.no, block(bloc, applies_cap)))

  <div class="count" class.heads={not applies_cap} class.capped={applies_cap}>
    <p class="caption">
      <strong>
        if applies_cap { "Capped count" } else { "Head count" }
      </strong>
      <small>{note}</small>
    </p>
    <Bar label="Yes" class="yes" total={count.yes} blocks={@yes_blocks} scale={scale}/>
    <Bar label="No" class="no" total={count.no} blocks={@no_blocks} scale={scale}/>
  </div>
}

fn block(bloc: Bloc, applies_cap: Bool) -> Block {
  weight = if applies_cap { figures.weights(bloc).each.approximate } else { 1.0 }
  Block { weight, is_capped: bloc.is_capped() }
}

view Bar(label: Str, total: Votes, blocks: [Block], scale: F64, ...div) {
  <div class="side-total" ...>
    <span class="side-name">{label}</span>
    <b><Exact votes={total}/></b>
    <span class="bar" aria-hidden="true">
      for i, one in blocks key i {
        <i class.shared={one.is_capped} style.width="{100.0 * one.weight / scale}%"></i>
      }
    </span>
  </div>
}

// The fraction is set in small figures, so that 2 2/3 can't be read as 22/3.
view Exact(votes: Votes) {
  <span class="exact">
    (left, denominator) = votes.text.cut('/')
    if denominator is some(below) {
      (first, second) = left.cut(' ')
      if second is not none { "{first} " }
      <span class="fraction"><sup>{second else first}</sup>"/"<sub>{below}</sub></span>
    } else {
      "{left}"
    }
  </span>
}

pub view YesAndNo(yes: Votes, no: Votes) {
  <span class="yes-and-no"><Exact votes={yes}/>" yes, "<Exact votes={no}/>" no"</span>
}

pub view Legend() {
  <p class="legend muted">
    <span><i></i>"One voter"</span>
    <span>
      <i class="shared"></i>
      "One of three or more voters who share an employer, and so split two votes"
    </span>
  </p>
}
