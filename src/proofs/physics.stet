// Shows that a load never rises while no layer is added, so it's enough to check it as each starts,
// and that starting a layer later never adds to a load.

part of physics

pub proof fn load_fades(tie: Tie, mixes: [Mix], layers: [Layer], early: Int, late: Int) {
  require early <= late, is_stacked(layers), every each in mixes { never_softens(each.stiffening) }

  claim load(tie, mixes, layers, late) <= load(tie, mixes, layers, early)

  prove every at in 0..layers.size {
    push(tie, mixes, layers, at, late) <= push(tie, mixes, layers, at, early)
  } by {
    share_fades(mixes, layers, at, early, late)
    never_pulls(tie, mixes, layers, at)
  }
}

proof fn share_fades(mixes: [Mix], layers: [Layer], at: Int, early: Int, late: Int) {
  require early <= late, every each in mixes { never_softens(each.stiffening) }

  claim share_of(mixes, layers, at, late) <= share_of(mixes, layers, at, early)
}

proof fn never_pulls(tie: Tie, mixes: [Mix], layers: [Layer], at: Int) {
  require is_stacked(layers)

  claim liquid_push(tie, mixes, layers, at) >= 0

  prove every each in layers { weight(mixes, each) >= 0 }
}

// They're the same concrete in the same place, but one starts later and is vibrated no deeper.
pub spec fn is_put_off(early: Layer, late: Layer) -> Bool {
  (early.mix, early.bottom, early.top) == (late.mix, late.bottom, late.top)
    and early.starts_at <= late.starts_at
    and early.starts_at <= early.ends_at
    and early.lowest_vibrated <= late.lowest_vibrated
}

pub proof fn waiting_helps(tie: Tie, mixes: [Mix], below: [Layer], early: Layer, late: Layer) {
  require is_put_off(early, late), is_stacked(below + [late])
  require every each in mixes { never_softens(each.stiffening) }

  claim load(tie, mixes, below + [late], late.starts_at)
    <= load(tie, mixes, below + [early], early.starts_at)

  (sooner, later) = (below + [early], below + [late])
  prove every at in 0..later.size {
    push(tie, mixes, later, at, late.starts_at) <= push(tie, mixes, sooner, at, early.starts_at)
  } by {
    waiting_stiffens(mixes, below, early, late, at)
    same_push(tie, mixes, below, early, late, at)
    never_pulls(tie, mixes, later, at)
  }
}

proof fn waiting_stiffens(mixes: [Mix], below: [Layer], early: Layer, late: Layer, at: Int) {
  require is_put_off(early, late), every each in mixes { never_softens(each.stiffening) }

  claim share_of(mixes, below + [late], at, late.starts_at)
    <= share_of(mixes, below + [early], at, early.starts_at)
}

proof fn same_push(tie: Tie, mixes: [Mix], below: [Layer], early: Layer, late: Layer, at: Int) {
  require is_put_off(early, late), 0 <= at <= below.size

  claim liquid_push(tie, mixes, below + [late], at) == liquid_push(tie, mixes, below + [early], at)

  prove weight(mixes, early) == weight(mixes, late)
}
