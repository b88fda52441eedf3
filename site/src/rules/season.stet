pub const arm_count = 8

// Nights are counted from 1, and 0 stands for the eve of the season.
pub type Night = Int where 0 <= it <= 99

// There's one raid a night, and after every `rest_every` nights another arm rests for good.
pub data Season { nights: Night, rest_every: Night } where 1 <= nights < 99 and rest_every >= 1

// Whether an arm must rest once this night's raid is answered. None does when the eggs hatch.
pub fn Season.has_rest_after(self, night: Night) -> Bool {
  claim result == (night < @nights and any rest in 1..=night { night == rest * @rest_every })

  0 < night < @nights and night % @rest_every == 0
}

// How many arms are active for a night's raid.
pub fn Season.arms_on(self, night: Night) -> Int {
  claim if night <= 1 { result == arm_count }

  arm_count - max(min(night, @nights) - 1, 0) / @rest_every
}

// The count of active arms falls by one at each scheduled rest, and at no other time.
pub proof fn rests_use_up_arms(season: Season, night: Night) {
  require night <= season.nights

  claim season.arms_on(night + 1)
    == season.arms_on(night) - (if season.has_rest_after(night) { 1 } else { 0 })
}

// How many rests fall after this night's raid or a later one.
pub spec fn Season.rests_from(self, night: Night) -> Int {
  decreases 99 - night

  if night >= @nights { return 0 }
  @rests_from(night + 1) + (if @has_rest_after(night) { 1 } else { 0 })
}

pub proof fn rests_add_up(season: Season, night: Night) {
  require night <= season.nights
  decreases 99 - night
  claim season.rests_from(night) == season.arms_on(night) - season.arms_on(season.nights)

  rests_use_up_arms(season, night)
  if night < season.nights { rests_add_up(season, night + 1) }
}

// She's never made to rest early: a full stint of nights comes before each rest.
pub proof fn rests_are_a_stint_apart(season: Season, earlier: Night, later: Night) {
  require earlier < later and season.has_rest_after(later)
  require earlier == 0 or season.has_rest_after(earlier)

  claim later - earlier >= season.rest_every
}

test "an arm rests every third night, but not after the last" {
  season = Season { nights: 9, rest_every: 3 }
  nights: List<Night> = [1, 2, 3, 4, 5, 6, 7, 8, 9]
  expect nights.filter(night => season.has_rest_after(night)) == [3, 6]
  expect nights.map(night => season.arms_on(night)) == [8, 8, 8, 7, 7, 7, 6, 6, 6]
}
