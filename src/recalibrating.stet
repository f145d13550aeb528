// Whether a recalibration is new, a repeat or refused, and what a new one does.
part of network

pub data Change { frequency: Frequency, before: Fix?, after: Fix? }

// What came of a recalibration that was accepted, and the number that it was accepted under.
pub data Outcome { number: NewNumber, effect: Effect }

pub type Effect = applied(List<Change>) | repeated

// A new recalibration turns its station's held bearings if it's in turn. Out of turn, it's only
// accepted if none needs turning.
type Verdict = new_in_turn | new_out_of_turn | repeat

// Decides whether a recalibration is new, a repeat or refused, and which number it has.
fn Network.judge(self, name: Str, proposal: Proposal, now: Moment) -> (Verdict, NewNumber)
    fails Refusal {
  member = @members.get(name) else fail :not_a_station
  current = member.calibration
  if proposal.time > @window(now).latest { fail :in_the_future }

  // It's in turn if it has the number after its station's, or says `next` to be given that number.
  number = proposal.number else current.number + 1
  if number == current.number + 1 {
    if member.is_too_old(proposal.time) { fail :too_old }
    if member.first_number_of(proposal.time, proposal.correction) is some(first) {
      // Under a new number it would turn the bearings again. Only a `next` can be told its old one.
      if proposal.number is not none { fail :already_applied }
      return (:repeat, first)
    }

    return (:new_in_turn, NewNumber.of(number) else fail :wrong_calibration(current.number))
  }

  recalibration = proposal.with_number(number)
  if current == recalibration.new_calibration() { return (:repeat, number) }
  if @was_overtaken(name, current, recalibration) {
    return (if member.may_be_repeat(recalibration) { :repeat } else { :new_out_of_turn }, number)
  }

  // It may skip numbers, but never lowers one, since an old one may be sent again with a new time.
  if number > current.number and @may_renumber(name, current, proposal.time) {
    return (:new_out_of_turn, number)
  }

  fail :wrong_calibration(current.number)
}

// Whether the server took this number from bearings that merely overtook its recalibration, and so
// hasn't been told the correction. If one is older than the recalibration, the station has lost
// count and is using the number again.
fn Network.was_overtaken(self, name: Str, current: Calibration, late: Recalibration) -> Bool {
  late.number == current.number
    and current.correction is none
    and @channels.all((_, channel) => not channel.has_before(name, late.time))
}

// Turns all of a station's bearings, and works out again every fix that they had a part in.
pub fn Network.recalibrate(edit self, name: Str, proposal: Proposal, now: Moment) -> Outcome
    fails Refusal {
  spec accepted = (old self).accepted_from(name)
  spec first = first_number_in(accepted, proposal.time, proposal.correction)
  spec is_in_turn = proposal.number is none
    or (proposal.number is some(number) and (old self).number_of(name) == number - 1)

  spec led_to_current = proposal.number is some(number)
    and (old @members).get(name)?.calibration == proposal.with_number(number).new_calibration()

  spec is_new_in_turn = succeeds and is_in_turn and first is none

  // One that's in turn, or says `next`, is refused for just these reasons, in this order. The first
  // two hold for any number. Out of turn, a repeat of the one that led to the station's calibration
  // is accepted.
  claim if not (old @members).has(name) {
    fails :not_a_station
  } else if proposal.time.micros() - now.micros() > 2_000_000 {
    fails :in_the_future
  } else if not is_in_turn {
    succeeds or not led_to_current
  } else if (old self).is_too_old(name, proposal.time) {
    fails :too_old
  } else if first is not none and proposal.number is not none {
    fails :already_applied
  } else if first is none and (old self).number_of(name) == 4_294_967_295 {
    fails :wrong_calibration(4_294_967_295)
  } else {
    succeeds
  }

  claim if fails :already_applied { is_in_turn }
  claim if fails { identical(self, old self) }
  claim @has_other_members_of(old self, name)

  // The station is then in the number that it gave. Its correction is kept, unless it came out of
  // turn and can't be told from a repeat.
  claim if succeeds and proposal.number is some(number) {
    result.number == number
      and @number_of(name) == number
      and (@correction_of(name) == proposal.correction
        or (not is_in_turn and (old @members)[name].may_be_repeat(proposal.with_number(number))))
  }

  // A new one in turn leads to the number after the station's, and is told that number.
  claim if is_new_in_turn {
    (old self).number_of(name) == result.number - 1
      and result.effect is :applied(_)
      and @members.get(name)?.calibration == Calibration {
        number: result.number,
        since: proposal.time,
        correction: proposal.correction,
      }
  }

  // A repeat of a `next` is told the number that it was first accepted under.
  claim if succeeds and proposal.number is none and first is some(number) {
    result.number == number and result.effect is :repeated
  }

  // A new one in turn turns each of the station's bearings. No other call turns any, and nobody
  // else's change.
  claim every other: Text, frequency: Frequency {
    @held(other, frequency)
      == if is_new_in_turn and other == name {
        (old self).held(other, frequency)
          .map(bearing => proposal.with_number(result.number).apply_to(bearing))
      } else {
        (old self).held(other, frequency)
      }
  }

  // Whatever its number, a new one is never accepted with a bearing from before it left unturned.
  claim if succeeds and proposal.number is some(number) and not led_to_current {
    every frequency: Frequency {
      every at, bearing in (old self).held(name, frequency) {
        bearing.time >= proposal.time
          or @held(name, frequency).get(at) == proposal.with_number(number).apply_to(bearing)
      }
    }
  }

  // Once it's accepted, it's on record, and any earlier time is too old.
  claim if succeeds {
    @accepted_from(name) == including(accepted, proposal.with_number(result.number))
  }

  claim every time: Moment {
    @is_too_old(name, time)
      == ((old self).is_too_old(name, time) or (succeeds and time < proposal.time))
  }

  // However late a repeat comes, with its number or as a `next`, it changes nothing. Under any
  // other number, the same time and correction turn no held bearing.
  claim every earlier in accepted {
    if earlier.time == proposal.time and earlier.correction == proposal.correction {
      if proposal.number is none or proposal.number == earlier.number {
        identical(self, old self)
      } else {
        identical(@channels, old @channels)
      }
    }
  }

  (verdict, number) = @judge(name, proposal, now)
  recalibration = proposal.with_number(number)
  changes = match verdict {
    :new_in_turn => recalibrate_all(edit @channels, name, recalibration)
    :new_out_of_turn => []
    :repeat => {
      @members[name].accept_repeat(recalibration)
      return Outcome { number, effect: :repeated }
    }
  }

  prove every _, channel in @channels {
    every other, track in channel.tracks { @members.get(other)?.station == track.station }
  }

  @members[name].accept_new(recalibration)
  Outcome { number, effect: :applied(changes) }
}

fn recalibrate_all(
  edit channels: Map<Frequency, Channel>,
  name: Str,
  recalibration: Recalibration,
) -> List<Change> {
  claim every frequency: Frequency { channels.has(frequency) == (old channels).has(frequency) }
  claim every frequency, channel in channels {
    channel.is_recalibrated_from((old channels)[frequency], name, recalibration)
  }

  var changes = List<Change>()
  for frequency, edit channel in channels {
    invariant every key, value in channels {
      if _rest.has(key) {
        identical(value, (old channels)[key])
      } else {
        value.is_recalibrated_from((old channels)[key], name, recalibration)
      }
    }

    if not channel.tracks.has(name) { continue }
    before = channel.fix
    channel.recalibrate(name, recalibration)
    if channel.fix != before {
      changes.push(Change { frequency, before, after: channel.fix })
    }
  }

  changes
}
