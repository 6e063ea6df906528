// Why a short burst is never learned: any run that ends during it holds the reading just before it.
part of clutter

// Nothing above `reading` has lasted for more than the last `frames` frames.
pub spec fn Rise.goes_back_to(self, reading: F64, frames: Int) -> Bool {
  @lasting <= reading and (@frames <= frames or @lowest <= reading)
}

pub proof fn frame_starts_again(now: Past, was: Past, rule: Clutter, sample: Sample) {
  about follows_frame(now, was, rule, sample)

  require follows_frame(now, was, rule, sample)

  claim now.rise.goes_back_to(sample.reading, 0)
}

pub proof fn burst_is_sudden(
  now: Past,
  was: Past,
  rule: Clutter,
  sample: Sample,
  before: F64,
  count: Int,
) {
  require follows_frame(now, was, rule, sample)
  require not (sample.scale < 0.0)
  require was.rise.goes_back_to(before, count), 0 <= count, count + 1 < rule.persistence
  require sample.reading > sample.curve.by_rule(before * sample.scale)
  require sample.reading > sample.curve.by_rule(was.level * sample.scale),
    sample.reading > sample.curve.by_rule(sample.noise_floor)
  claim now.rise.goes_back_to(before, count + 1) and identical(now.level, was.level)
  claim not is_learned(now, was, rule, sample)

  prove 0.0 <= now.rise.lasting <= before
  prove 0.0 <= now.rise.lasting * sample.scale <= before * sample.scale

  curve.background_raises(sample.curve, now.rise.lasting * sample.scale, before * sample.scale)
  curve.is_a_number(sample.curve, now.rise.lasting * sample.scale)
  prove not sample.curve.by_rule(now.rise.lasting * sample.scale).is_nan()
}
