// The cuts that the commands' tests have in common. Each is two lines of a description.

pub const gieska = "tip cut: gieška\n  outline: -19,0 0,27 19,0"
pub const hoanka = "tip cut: hoaŋka\n  outline: 0,0 0,21 -24,21 -24,0"
pub const sarggaldat = "tip cut: sárggaldat\n  outline: -3,0 0,38 3,0"
pub const vanja = "edge cut: vanja\n  outline: -15,0 -12,6 -7,10 0,12 7,10 12,6 15,0"
pub const biehkki = "edge cut: biehkki\n  outline: -5,0 0,11 5,0"
pub const raigi = "hole: ráigi\n  outline: -4,0 0,4 4,0 0,-4"

pub const usual = "{gieska}\n{raigi}\n{hoanka}\n{sarggaldat}\n{vanja}\n{biehkki}"

// It takes the whole tip, and with it any hole at place 1.
pub const njuolgu = "tip cut: njuolgu\n  outline: -30,0 -30,36 30,36 30,0"

// It's 2 mm shallower than the other biehkki, which makes it another cut.
pub const shallow_biehkki = "edge cut: biehkki\n  outline: -5,0 0,9 5,0"
