// Shows that a load never rises while no layer is added, so it's enough to check it as each starts.

part of physics

pub proof fn load_fades(tie: Tie, mixes: [Mix], layers: [Layer], early: Int, late: Int) {
  require early <= late, is_stacked(layers), every each in mixes { never_softens(each.stiffening) }

  claim load(tie, mixes, layers, late) <= load(tie, mixes, layers, early)

  prove every at in 0..layers.size {
    push(tie, mixes, layers, at, late) <= push(tie, mixes, layers, at, early)
  } by {
    share_fades(mixes, layers, at, early, late)
    never_pulls(tie, mixes, layers, at)
  }
}

proof fn share_fades(mixes: [Mix], layers: [Layer], at: Int, early: Int, late: Int) {
  require early <= late, every each in mixes { never_softens(each.stiffening) }

  claim share_of(mixes, layers, at, late) <= share_of(mixes, layers, at, early)
}

proof fn never_pulls(tie: Tie, mixes: [Mix], layers: [Layer], at: Int) {
  require is_stacked(layers)

  claim liquid_push(tie, mixes, layers, at) >= 0

  prove every each in layers { weight(mixes, each) >= 0 }
}
