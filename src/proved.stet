// The pay rules that no one function's claims can state, because they compare several calls, or a
// call with the definitions in owed.stet and owed_rates.stet. The rules are in proved/, by subject,
// and the lemmas that they lean on are in proofs/.
import ./agreement { Agreement, Price, SplitDay, is_plain }
import ./blocks {
  Block, are_blocks_for, are_in_order, covers, is_paid, is_topped_up, minimum_end, paid_blocks,
  pays,
}
import ./bookings { Booking, owed_lessons, paid_lessons }
import ./clock { Instant }
import ./lessons { Lesson, a_tie_goes_to_the_later_date, came_from, in_order }
import ./owed { Duty, bridges, duties_of, is_call, is_owed, owed_until, travel_before }
import ./owed_rates {
  applies, exact_wages, flat_amount_of, hourly_pay_of, is_flat, is_highest, is_highest_percentage,
  minutes_owed, percent_of,
}
import ./pay { Day, has_its_rates, is_priced, minutes_at, paid_days, plain_cents, premiums_owed }
import ./pools { Pools }
import ./rates { Rate, rates_of }
import ./roster { Entry, Input, Roster, Schedule }
import ./warnings { find_warnings }

part proved/minutes, proved/travel, proved/cancellations, proved/rates, proved/totals
part proofs/by_rate, proofs/minutes, proofs/notice, proofs/percentages, proofs/raises, proofs/totals
