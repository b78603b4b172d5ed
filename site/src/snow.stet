// The snow on the pavement. It lies in one drift for each patch of silk that the window could wear.
import ./outfit { Outfit, dress_patches }

// A drift in the light loses one of these on each tick.
pub const full_depth = 50

pub type Depth = Int where 0 <= it <= full_depth

pub type Snow { pub readonly drifts: List<Depth> }

pub fn Snow.new(mannequins: Size) -> Snow {
  Snow { drifts: List.filled(mannequins * dress_patches, full_depth) }
}

// The first six drifts belong to the first mannequin's patches, and so on.
pub fn is_lit(drift: Int, outfits: [Outfit]) -> Bool {
  drift % dress_patches < outfits[drift / dress_patches].patches
}

pub proof fn each_patch_lights_its_own_drift(outfits: [Outfit], wearer: u32, patch: u8) {
  require wearer < outfits.size and patch < 6
  claim is_lit(6 * wearer + patch, outfits) == (patch < outfits[wearer].patches)
}

pub fn Snow.melt(edit self, outfits: [Outfit]) {
  // Light melts the snow, and nothing else does.
  claim @drifts.size == old @drifts.size
  claim every drift, depth in old @drifts {
    @drifts[drift] == (if is_lit(drift, outfits) { max(0, depth - 1) } else { depth })
  }

  @drifts = List.filled_by(@drifts.size, drift => {
    if @drifts[drift] > 0 and is_lit(drift, outfits) { @drifts[drift] - 1 } else { @drifts[drift] }
  })
}

// How far spring has come, from 0 to 1.
pub fn Snow.thaw(self) -> F64 {
  1 - F64(@drifts.sum(depth => Int(depth))) / F64(@drifts.size * full_depth)
}
