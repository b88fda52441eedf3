import ../rules/forecast { Forecast, can_brood }
import ../rules/season { Night }
import ./design { Design }
import ./faults { can_be_saved, faults }

// A design that could be saved, with its warm season. Only a forecast of that very cave can make
// one, so no season is ever taken on trust from an address or from the storage.
pub type Playable { pub readonly design: Design, pub readonly nights: Night }
  claim can_be_saved(@design) and @nights < 98
  claim can_brood(@design.cave, @design.rest_every, @design.opening, @nights)
  claim not can_brood(@design.cave, @design.rest_every, @design.opening, @nights + 1)

// Returns none if the design has a fault, or the forecast is for other links or rests.
pub fn Playable.from(design: Design, forecast: Forecast) -> Playable? {
  claim if result is some(playable) {
    playable.design == design
  } else {
    not can_be_saved(design) or not design.is_foretold_by(forecast)
  }

  if not design.is_foretold_by(forecast) or not faults(design).is_empty() { return none }
  Playable { design, nights: forecast.warm_nights(design.opening) }
}

// This can take a few seconds, so it's for a worker.
pub fn Playable.work_out(design: Design) -> Playable {
  claim result.design == design

  Playable.from(design, Forecast(design.cave, design.rest_every)) else panic("it has a fault")
}
