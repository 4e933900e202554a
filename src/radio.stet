// The channels that exist in each Wi-Fi band, and how much they overlap.
import json { Json }
import ./terms

pub type Band = ghz_2_4 | ghz_5 | ghz_6

pub Band is Json {
  ghz_2_4 as "2.4"
  ghz_5 as "5"
  ghz_6 as "6"
}

const max_channel = 233
const all_widths: List<Width> = [20, 40, 80, 160]

pub type Channel = Int where 1 <= it <= max_channel
pub type Width = Int where it is 20 | 40 | 80 | 160, "must be 20, 40, 80 or 160"

// What a radio is tuned to. A wide setting is named by its center channel, so 36 and 40 together
// are channel 38 at 40 MHz.
pub data Setting { band: Band, channel: Channel, width: Width }

// The 20 MHz channels that this setting joins. Channel numbers are 5 MHz apart.
pub fn Setting.parts(self) -> List<Int> {
  count = @width / 20
  List.filled_by(count, i => @channel - 2 * (count - 1) + 4 * i)
}

pub fn Setting.exists(self) -> Bool {
  match @band {
    :ghz_2_4 => @width <= 40 and @parts().all(part => 1 <= part <= 13)
    :ghz_5 => @tiles(36, 64) or @tiles(100, 144) or @tiles(149, 177)
    :ghz_6 => @tiles(1, 233)
  }
}

// Whether this is one of the blocks that the channels from `first` to `last` divide into.
fn Setting.tiles(self, first: Channel, last: Channel) -> Bool {
  parts = @parts()
  parts.all(part => first <= part <= last) and (parts[0] - first) % (4 * parts.size) == 0
}

pub spec fn is_made_of(setting: Setting, band: Band, channels: Set<Int>) -> Bool {
  setting.band == band and setting.exists() and every part in setting.parts() { channels.has(part) }
}

// Every setting that has one of these widths and joins only these channels.
pub fn settings_from(band: Band, channels: Set<Int>, widths: Set<Int>) -> List<Setting> {
  claim every setting: Setting {
    result.has(setting) == (is_made_of(setting, band, channels) and widths.has(setting.width))
  }

  claim every setting: Setting { result.count_of(setting) <= 1 }

  var settings = List<Setting>()
  for done, width in all_widths {
    invariant every setting: Setting {
      settings.has(setting)
        == (is_made_of(setting, band, channels)
          and widths.has(setting.width)
          and all_widths[..done].has(setting.width))
    }

    if not widths.has(width) { continue }
    for channel in 1..max_channel + 1 {
      invariant every setting: Setting {
        settings.has(setting)
          == (is_made_of(setting, band, channels)
            and widths.has(setting.width)
            and (all_widths[..done].has(setting.width)
              or (setting.width == width and setting.channel < channel)))
      }

      setting = Setting { band, channel, width }
      if setting.exists() and setting.parts().all(part => channels.has(part)) {
        settings.push(setting)
      }
    }
  }

  settings
}

// The spectrum that a setting takes up, in MHz.
pub data Span { low: Int, high: Int }

// A 2.4 GHz signal spills 1 MHz past each edge, which is why 1 and 5 overlap and 1 and 6 don't.
pub fn Setting.span(self) -> Span {
  (base, spill) = match @band {
    :ghz_2_4 => (2407, 1)
    :ghz_5 => (5000, 0)
    :ghz_6 => (5950, 0)
  }

  center = base + 5 * @channel
  reach = @width / 2 + spill
  Span { low: center - reach, high: center + reach }
}

pub type Overlap = Int where 0 <= it <= 162

// How many MHz two settings have in common.
pub fn overlap(a: Setting, b: Setting) -> Overlap {
  claim result == terms.shared_mhz(a, b)
  claim result == overlap(b, a)

  // Settings overlap whenever their centers are closer than their widths need.
  claim if a.band == b.band and 10 * (a.channel - b.channel).abs() < a.width + b.width {
    result > 0
  }

  claim if a.band == :ghz_2_4 and b.band == :ghz_2_4 and a.width == 20 and b.width == 20 {
    (result > 0) == ((a.channel - b.channel).abs() < 5)
  }

  if a.band != b.band { return 0 }
  max(0, min(a.span().high, b.span().high) - max(a.span().low, b.span().low))
}
