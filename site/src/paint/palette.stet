// The colors of the painting, which are those of mineral pigments on old silk.
import shading { Rgb, srgb }

pub const silk: Rgb = srgb(0xe9d8ab)
pub const old_silk: Rgb = srgb(0xd9bf88)
pub const mist: Rgb = srgb(0xf6edd5)
pub const outline: Rgb = srgb(0x33271f)

pub const meadow: Rgb = srgb(0xb5c288)
pub const malachite: Rgb = srgb(0x4f9e7c)
pub const azurite: Rgb = srgb(0x1f5f92)
pub const ochre: Rgb = srgb(0xc39a5a)
pub const shallows: Rgb = srgb(0x9fcfc0)
pub const deeps: Rgb = srgb(0x3f8794)

pub const plaster: Rgb = srgb(0xfbf3df)
pub const slate: Rgb = srgb(0x3c5560)
pub const timber: Rgb = srgb(0x7d5433)
pub const cinnabar: Rgb = srgb(0xd2391f)
pub const lacquer: Rgb = srgb(0x7c1216)
pub const gilt: Rgb = srgb(0xf2b632)

// Outside a mosaic, purple is kept for mistakes, so that one can be followed from a house to a
// rider to a province.
pub const spilled_ink: Rgb = srgb(0x7a1fa8)
pub const thin_ink: Rgb = srgb(0xc8a2ea)
pub const fog: Rgb = srgb(0xb4bcc8)
