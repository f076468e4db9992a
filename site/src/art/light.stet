// The colors of the savanna through the day.
import colors { Color }
import ../rules/vector { ease, mix }

pub table Tint | morning: Int | afternoon: Int | sunset: Int {
  zenith       | 0x6fb7d6     | 0x7fb0c4       | 0x4b3470
  sky          | 0xbfe2dc     | 0xf4d9a0       | 0xe0645a
  horizon      | 0xfdf0c8     | 0xffc978       | 0xffb347
  sun          | 0xfffbe6     | 0xfff0b8       | 0xffe08a
  cloud        | 0xffffff     | 0xfff0d2       | 0xff9d7a
  mountain     | 0xa9c6cc     | 0xd3ad9c       | 0x9a4f6c
  hills        | 0xbfc79a     | 0xd0a972       | 0x7c3f5a
  trees        | 0x86a072     | 0x9a864e       | 0x4d2a48
  plain        | 0xe6c873     | 0xe3ac55       | 0x96493f
  earth        | 0xd5a258     | 0xc98743       | 0x6e3538
  grass        | 0xa98a3a     | 0x9c6c2c       | 0x432236
}

// `day` goes from 0 in the morning to 1 at sunset.
pub fn Tint.at(self, day: F64) -> Color {
  colors.rgb(@channel_at(day, 16), @channel_at(day, 8), @channel_at(day, 0))
}

fn Tint.channel_at(self, day: F64, shift: Int) -> u8 {
  (morning, afternoon, sunset) =
    (channel(@morning, shift), channel(@afternoon, shift), channel(@sunset, shift))
  daylight = mix(morning, afternoon, ease(0.2, 0.7, day))
  u8(mix(daylight, sunset, ease(0.68, 1.0, day)).round().to_int_clamped(0, 255))
}

fn channel(hex: Int, shift: Int) -> F64 { F64((hex >> shift) & 255) }

expect Tint.zenith.at(0.0) == colors.rgb(0x6f, 0xb7, 0xd6)
expect Tint.zenith.at(1.0) == colors.rgb(0x4b, 0x34, 0x70)
