// The glazier's stock of colors.

pub data Tint { hue: F64, saturation: F64, lightness: F64 }

pub fn hsl(hue: F64, saturation: F64, lightness: F64) -> Tint {
  Tint { hue, saturation, lightness }
}

pub fn Tint.lighter(self, amount: F64) -> Tint { Tint { ..self, lightness: @lightness + amount } }

pub fn Tint.darker(self, amount: F64) -> Tint { @lighter(-amount) }

pub fn Tint.css(self, opacity: F64 = 1) -> Text {
  "hsl({@hue.round()} {@saturation.round()}% {@lightness.round()}% / {opacity})"
}

pub const lead = hsl(260, 30, 6)
pub const stone = hsl(250, 16, 13)
pub const ivory = hsl(44, 70, 84)
pub const skin = hsl(24, 82, 76)
pub const blush = hsl(2, 80, 70)
pub const tan = hsl(24, 58, 54)
pub const wood = hsl(30, 66, 46)
pub const gold = hsl(44, 98, 56)
pub const halo = hsl(47, 100, 57)
pub const plaster = hsl(34, 64, 72)
pub const tweed = hsl(36, 94, 54)
pub const amber = hsl(38, 100, 50)
pub const ruby = hsl(352, 86, 47)
pub const sapphire = hsl(220, 84, 50)
pub const emerald = hsl(152, 74, 36)
pub const plum = hsl(288, 56, 42)

pub const snow = hsl(212, 66, 86)
pub const ice = hsl(202, 62, 66)
pub const slate = hsl(222, 24, 52)
pub const wool = hsl(206, 40, 84)

pub const rose = hsl(334, 96, 66)
pub const daffodil = hsl(52, 100, 60)
pub const shoot = hsl(104, 72, 52)
pub const coral = hsl(16, 100, 63)
pub const lilac = hsl(284, 88, 70)
pub const mint = hsl(160, 80, 54)

const spring_tints = [rose, daffodil, shoot, coral, lilac, mint]

pub fn spring(index: Int) -> Tint { spring_tints[index.floor_mod(spring_tints.size)] }
