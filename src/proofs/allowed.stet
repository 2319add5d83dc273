part of allowed

pub spec fn Allowed.is_for(self, photos: [Photo], screen: Screen) -> Bool {
  opaque

  @within_limits.size == photos.size
    and @not_fallback.size == photos.size
    and every start in 0..photos.size {
      tells_the_rows(@within_limits[start], @not_fallback[start], photos, screen, start)
    }
}

spec fn tells_the_rows(
  within_limits: Ends,
  not_fallback: Ends,
  photos: [Photo],
  screen: Screen,
  start: Int,
) -> Bool {
  start <= within_limits.last <= photos.size and every end in 0..=photos.size {
    is_allowed_row(photos, screen, start, end)
        == (within_limits.has(end)
          and not validity.is_inside_pair(photos, start)
          and not validity.is_inside_pair(photos, end))
      and if is_allowed_row(photos, screen, start, end) {
        is_fallback_row(photos, screen, start, end) == not not_fallback.has(end)
      }
  }
}

// The width that's left beside the photos `start..end` at this height, times their `common_height`.
spec fn spare_at(photos: [Photo], screen: Screen, height: Int, start: Int, end: Int) -> Int {
  height_numerator(photos, screen, start, end) - height * joint_width(photos, start, end)
}

spec fn is_uncrowded(photos: [Photo], start: Int, end: Int) -> Bool {
  0 <= start <= end <= photos.size
    and (end <= start + 1 or every at in start..end { not photos[at].is_alone })
}

spec fn Ends.are_within(
  self,
  photos: [Photo],
  screen: Screen,
  heights: Heights,
  start: Int,
) -> Bool {
  start <= @after and start <= @last <= photos.size and every end in start + 1..=photos.size {
    @has(end)
      == (is_uncrowded(photos, start, end)
        and spare_at(photos, screen, heights.min, start, end) >= 0
        and spare_at(photos, screen, heights.max, start, end) <= 0)
  }
}

// The rows that `longest_rows` is looking for.
spec data Goal { photos: [Photo], screen: Screen, comparison: Comparison, height: Pixels }

spec fn Goal.spare(self, start: Int, end: Int) -> Int {
  opaque
  spare_at(@photos, @screen, @height, start, end)
}

spec fn Goal.is_high_enough(self, start: Int, end: Int) -> Bool {
  @spare(start, end) > 0 or (@comparison is :at_least and @spare(start, end) == 0)
}

spec fn Goal.is_met_by(self, start: Int, end: Int) -> Bool {
  is_uncrowded(@photos, start, end) and @is_high_enough(start, end)
}

spec fn Goal.is_longest(self, start: Int, last: Int) -> Bool {
  opaque

  start <= last <= @photos.size
    and every end in start + 1..=@photos.size { @is_met_by(start, end) == (end <= last) }
}

// Whether the strip is at most one photo past the longest row from `start`.
spec fn Goal.is_on_the_way(self, start: Int, end: Int) -> Bool {
  is_uncrowded(@photos, start, end) and (end == start or @is_high_enough(start, end - 1))
}

spec fn Goal.is_strip(self, strip: Strip, start: Int, end: Int) -> Bool {
  strip.height == @height
    and strip.gap == @screen.gap
    and strip.spare.value() == @spare(start, end)
    and strip.scale.value() == common_height(@photos, start, end)
}

spec fn Goal.room_for(self, photo: Photo) -> Int {
  @height * photo.width + @screen.gap * photo.height
}

spec fn Strip.is_with(self, before: Strip, photo: Photo) -> Bool {
  opaque

  room = @height * photo.width + @gap * photo.height
  @height == before.height
    and @gap == before.gap
    and @scale.value() == before.scale.value() * photo.height
    and @spare.value() == before.spare.value() * photo.height - before.scale.value() * room
}

spec fn Strip.is_without(self, before: Strip, photo: Photo) -> Bool {
  opaque

  room = @height * photo.width + @gap * photo.height
  @height == before.height
    and @gap == before.gap
    and @scale.value() == before.scale.value().floor_div(photo.height)
    and @spare.value() == (before.spare.value() + @scale.value() * room).floor_div(photo.height)
}

proof fn last_photo_takes_room(goal: Goal, start: Int, end: Int) {
  require 0 <= start <= end < goal.photos.size
  claim goal.spare(start, end + 1)
    == goal.spare(start, end) * goal.photos[end].height
      - common_height(goal.photos, start, end) * goal.room_for(goal.photos[end])
}

proof fn strip_grows(goal: Goal, before: Strip, after: Strip, start: Int, end: Int) {
  require 0 <= start <= end < goal.photos.size
  require goal.is_strip(before, start, end), after.is_with(before, goal.photos[end])
  claim goal.is_strip(after, start, end + 1)

  last_photo_takes_room(goal, start, end)
}

proof fn strip_shrinks(goal: Goal, before: Strip, after: Strip, start: Int, end: Int) {
  require 0 <= start < end <= goal.photos.size
  require goal.is_strip(before, start, end), after.is_without(before, goal.photos[start])
  claim goal.is_strip(after, start + 1, end)

  first_photo_takes_room(goal, start, end)
  prove after.scale.value() == common_height(goal.photos, start + 1, end)
}

proof fn first_photo_adds_up(photos: [Photo], start: Int, end: Int) {
  require 0 <= start < end <= photos.size
  decreases end - start
  claim common_height(photos, start, end)
    == common_height(photos, start + 1, end) * photos[start].height
  claim joint_width(photos, start, end)
    == joint_width(photos, start + 1, end) * photos[start].height
      + common_height(photos, start + 1, end) * photos[start].width

  if end > start + 1 { first_photo_adds_up(photos, start, end - 1) }
}

proof fn first_photo_takes_room(goal: Goal, start: Int, end: Int) {
  spec rest = common_height(goal.photos, start + 1, end)

  require 0 <= start < end <= goal.photos.size

  claim common_height(goal.photos, start, end) == rest * goal.photos[start].height
  claim goal.spare(start, end)
    == goal.spare(start + 1, end) * goal.photos[start].height
      - rest * goal.room_for(goal.photos[start])

  first_photo_adds_up(goal.photos, start, end)
}

proof fn fewer_photos_leave_room(goal: Goal, start: Int, end: Int, later: Int) {
  require 0 <= start <= end < later <= goal.photos.size
  decreases later - end
  claim if goal.spare(start, later) >= 0 { goal.spare(start, end) > 0 }

  last_photo_takes_room(goal, start, later - 1)
  if later > end + 1 { fewer_photos_leave_room(goal, start, end, later - 1) }
}

proof fn next_is_on_the_way(goal: Goal, start: Int, end: Int) {
  require start < end, goal.is_on_the_way(start, end)
  claim goal.is_on_the_way(start + 1, end)

  if end > start + 1 { first_photo_takes_room(goal, start, end - 1) }
}

proof fn longest_is_found(goal: Goal, start: Int, end: Int) {
  spec last = if goal.is_high_enough(start, end) { end } else { end - 1 }

  require start < goal.photos.size, goal.is_on_the_way(start, end)
  require not (goal.is_met_by(start, end) and is_uncrowded(goal.photos, start, end + 1))

  claim start < end and goal.is_longest(start, last)

  prove every other in start + 1..=goal.photos.size {
    goal.is_met_by(start, other) == (other <= last)
  } by {
    if other < last { fewer_photos_leave_room(goal, start, other, last) }
    if other > end { fewer_photos_leave_room(goal, start, end, other) }
  }
}
