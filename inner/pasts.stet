// Stores every cell's past.
//
// Only scaling reads a past's variation, which is nearly half of its size. Keeping it would slow
// down every other detector, so for those it's dropped, and reads back as blank. Where `at` and
// `set` are inlined, it isn't even worked out.
import ./clutter { Past, Rise }

pub type Pasts = whole(List<Past>) | brief(List<BriefPast>)

pub type BriefPast { level: F64, fill: F64, streak: Size, rise: Rise }

inline fn BriefPast.new(past: Past) -> BriefPast {
  BriefPast { level: past.level, fill: past.fill, streak: past.streak, rise: past.rise }
}

pub fn Pasts.new(cells: Size, keeps_variation: Bool) -> Pasts {
  claim result.size() == cells and result.are_blank() and (result is :whole(_)) == keeps_variation

  if keeps_variation { return :whole(List.filled(cells, Past {})) }
  :brief(List.filled(cells, BriefPast.new(Past {})))
}

pub fn Pasts.size(self) -> Size {
  match self {
    :whole(all) => all.size
    :brief(all) => all.size
  }
}

pub inline fn Pasts.at(self, cell: Size) -> Past {
  require cell < @size()

  match self {
    :whole(all) => all[cell]
    :brief(all) => {
      BriefPast { level, fill, streak, rise } = all[cell]
      Past { level, fill, streak, rise }
    }
  }
}

pub inline fn Pasts.set(edit self, cell: Size, past: Past) {
  require cell < @size()
  claim @size() == old @size() and (self is :whole(_)) == (old self is :whole(_))
  claim identical(
    @at(cell),
    if self is :whole(_) { past } else { Past { ..past, variation: clutter.blank().variation } },
  )
  claim every other in 0..@size() { other == cell or identical(@at(other), (old self).at(other)) }

  match edit self {
    :whole(all) => all[cell] = past
    :brief(all) => all[cell] = BriefPast.new(past)
  }
}

pub fn Pasts.forget(edit self) {
  claim @size() == old @size() and (self is :whole(_)) == (old self is :whole(_))
  claim @are_blank()

  match edit self {
    :whole(all) => all.fill(Past {})
    :brief(all) => all.fill(BriefPast.new(Past {}))
  }
}

// No cell remembers anything.
pub spec fn Pasts.are_blank(self) -> Bool {
  every cell in 0..@size() { identical(@at(cell), clutter.blank()) }
}
