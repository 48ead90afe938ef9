// A clear pair is still clear when time runs backward, so the latest pairing has it too.
part of pairing

proof fn mirror_keeps_away(
  spots: [Spot?],
  images: [Spot?],
  at: Int,
  time: Time,
  image: Time,
  distance: Time,
) {
  require are_mirrored(spots, images), image == -time, others_keep_away(spots, at, time, distance)
  claim others_keep_away(images, spots.size - 1 - at, image, distance)
}

proof fn mirror_keeps_clear(
  peaks: [Spot?],
  compounds: [Spot?],
  peak_images: [Spot?],
  compound_images: [Spot?],
  i: Int,
  j: Int,
  tolerance: Time,
) {
  require are_mirrored(peaks, peak_images), are_mirrored(compounds, compound_images)
  require is_clear_pair(peaks, compounds, i, j, tolerance)
  claim is_clear_pair(
    peak_images,
    compound_images,
    peaks.size - 1 - i,
    compounds.size - 1 - j,
    tolerance,
  )

  if peaks[i] is some(peak)
      and compounds[j] is some(compound)
      and peak_images[peaks.size - 1 - i] is some(peak_image)
      and compound_images[compounds.size - 1 - j] is some(compound_image) {
    mirror_keeps_away(peaks, peak_images, i, compound.time, compound_image.time, tolerance)
    mirror_keeps_away(compounds, compound_images, j, peak.time, peak_image.time, tolerance)
  }
}
