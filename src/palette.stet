// The colors of the picture.
import extra/tui

pub data Rgb { red: Int, green: Int, blue: Int }

fn rgb(hex: Int) -> Rgb {
  Rgb { red: hex >> 16, green: (hex >> 8) & 255, blue: hex & 255 }
}

pub const night_wall = rgb(0x0e1018)
pub const day_wall = rgb(0x262624)
pub const sunlit_wall = rgb(0x4a4332)
pub const night_sky = rgb(0x111a38)
pub const dawn_sky = rgb(0x6b4560)
pub const day_sky = rgb(0x2f5f8f)
pub const gray_sky = rgb(0x4a5666)
pub const sun = rgb(0xffe08a)
pub const star = rgb(0xb8c4e8)
pub const frame = rgb(0xd8d2c0)
pub const wood = rgb(0x7c5228)
pub const grain = rgb(0xa06c2c)
pub const clay = rgb(0xc8622c)
pub const bamboo = rgb(0xd0b070)
pub const books = [rgb(0x9c4a4a), rgb(0x4f6f9c), rgb(0xb8a070), rgb(0x6f5a8c), rgb(0x4a8080)]
pub const tendril = rgb(0xe8ffb8)
pub const young_stem = rgb(0xa8e06a)
pub const grown_stem = rgb(0x74a050)
pub const old_wood = rgb(0x80704a)
pub const young_leaf = rgb(0xb4f078)
pub const bright_leaf = rgb(0x5fd65a)
pub const dying_leaf = rgb(0xd8b040)
pub const shaded_leaf = rgb(0x2a8a48)
pub const falling = rgb(0xff6a50)

// Returns the color that's `part / whole` of the way to another, and stops at either end.
pub fn Rgb.toward(self, other: Rgb, part: Int, whole: Int) -> Rgb {
  share = part.clamp(0, whole)
  Rgb {
    red: @red + (other.red - @red) * share / whole,
    green: @green + (other.green - @green) * share / whole,
    blue: @blue + (other.blue - @blue) * share / whole,
  }
}

pub fn Rgb.color(self) -> tui.Color { :rgb(u8(@red), u8(@green), u8(@blue)) }

expect rgb(0x000a14).toward(rgb(0x640a00), 1, 4) == rgb(0x190a0f)
expect wood.toward(clay, 9, 4) == clay and wood.toward(clay, -1, 4) == wood
