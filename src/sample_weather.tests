// Weather for the tests to share.
import ./heat { Air }
import ./weather { Spell }

pub const winter_night: Str = embed "../weather/winter-night.csv"

pub const veering = [spell_of(20, 270.0, 12.0, -30.0), spell_of(15, 20.0, 20.0, -35.0)]

// The arguments are in the order of the columns in the README's weather.
pub fn spell_of(minutes: Int, wind_from: F64, wind_speed: F64, temperature: F64) -> Spell {
  Spell { minutes, wind_from, wind_speed, temperature }
}

pub fn air_of(wind_from: F64, wind_speed: F64, temperature: F64 = -30.0) -> Air {
  Air(spell_of(1, wind_from, wind_speed, temperature))
}

pub type FewMinutes = Int where 1 <= it <= 24
pub type WholeSpeed = Int where 0 <= it <= 90
pub type WholeCelsius = Int where -90 <= it <= 60

// A short spell, for a test to take as a generated input.
pub data Gust {
  minutes: FewMinutes,
  wind_from: u16,
  wind_speed: WholeSpeed,
  temperature: WholeCelsius,
}

pub fn Gust.spell(self) -> Spell {
  spell_of(@minutes, F64(@wind_from % 361), F64(@wind_speed), F64(@temperature))
}
