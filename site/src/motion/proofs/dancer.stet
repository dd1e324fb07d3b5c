part of dancer

// The tube lets no air across a full pinch, and each kink, clip and closed hand is given to it as
// one.
proof fn pinches_are_given(dancer: Dancer) {
  spec pinches = dancer.conditions().pinches
  claim every neck in dancer.kinks { pinches.has(Pinch { neck, tightness: 100 }) }
  claim every clip in dancer.settings.rig.clips {
    pinches.has(Pinch { neck: clip.neck, tightness: 100 })
  }

  claim every grip in dancer.grips {
    pinches.has(Pinch { neck: grip.neck, tightness: grip.tightness })
  }
}
