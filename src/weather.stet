pub type Weather = dry | wet

pub data ByWeather<T> { dry: T, wet: T }

pub fn ByWeather.during(self, weather: Weather) -> edit T {
  match weather {
    :dry => @dry
    :wet => @wet
  }
}

pub fn by_weather<T, E>(make: fn(Weather) -> T fails E) -> ByWeather<T> fails E {
  ByWeather { dry: make(:dry), wet: make(:wet) }
}

expect by_weather(weather => weather.name).during(:wet) == "wet"
