// What a "#" does, and where it's refused.

import server/scenarios
import ../main { expect_printed, expect_refusal, spring }

with scenarios

test "room numbers, comment lines and times from the morning are accepted" {
  file = """
    evening: Spring
      hours: 17:00-19:00
      minutes: 10
      walking: 3
      # moved # twice
    teacher: Ms Okafor
      room: Room #4
      free: 9:00-17:10
    teacher: Mr Bell
      room: Room #5
      free: 00:00-24:00
    family: Jo
      free: 5:00-17:23
      Ana sees: Ms Okafor, Mr Bell
    """
  printed = """
    Spring
    Family slip: Jo
    ===============
    Time         Room     Teacher    Child  Then
    17:00-17:10  Room #4  Ms Okafor  Ana    3 min walk
    17:13-17:23  Room #5  Mr Bell    Ana

    """
  expect_printed("--only slips", file, printed)
}

test "a comment after a room's name doesn't make a new room" {
  sections = """
    teacher: Ms Okafor
      room: A1
    teacher: Mr Bell
      room: Gym # moved
    teacher: Coach Reid
      room: Gym
    walk: 8
      from: Gym
      to: A1
    family: Jo
      Ana sees: Ms Okafor, Mr Bell
    """
  expect_refusal(
    spring(sections),
    `line 8: a comment needs its own line, and any other "#" a digit after it`,
  )
}

test "whole sections and other lines can be commented out" {
  sections = """
    teacher: Ms Okafor
      room: A1
    teacher: Mr Bell
      room: A2
    # family: Sam
    #   Bo sees: Mr Bell

    family: Jo
      # note: the family rang on Monday
      # free: 17:00-17:10
      free: 17:30-17:40
      Ana sees: Ms Okafor
    ## Family: Lee
    ##   Min sees: Mr Bell
    """
  expect_printed(
    "--only bookings",
    spring(sections),
    "bookings: Spring\n17:30-17:40, Jo, Ana, Ms Okafor, A1\n",
  )
}

test "commenting out just a family's heading doesn't give its child to the family above" {
  sections = """
    teacher: Ms Okafor
      room: A1
    teacher: Mr Bell
      room: A2
    family: Jo
      Ana sees: Ms Okafor
    # family: Sam

      # cancelled on Monday
      Bo sees: Mr Bell
    """
  expect_refusal(
    spring(sections),
    "line 11: this heading is commented out, but line 14 isn't: comment out the whole section",
  )
}
