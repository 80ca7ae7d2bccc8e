// What the warehouse does.
import calls { Seen }
import time
import server/backend { Tx, User }
import ../share/names { order_name }
import ../share/packs { Units }
import ./access
import ./blanks
import ./desks_spec { lists_missing_goods }
import ./goods { OrderLabel, OrderSummary }
import ./indexes
import ./order_changes
import ./records { Correction, Decision, Delivery, Order, Reason, Receipt, Stamp }
import ./repeats { DeliveryId, EarlierDelivery, Warning }
import ./repeats_spec { is_explained, may_repeat_delivery }
import ./spelling
import ./state { only_deliveries_changed, State }

export query awaited(user: User, db: State) -> List<OrderSummary> {
  claim succeeds == db.has_job(user.id, :warehouse)

  // Every order with missing units reaches the warehouse's desk, which says how many.
  claim if succeeds {
    lists_missing_goods(db, result) and every row in result { row.missing_units > 0 }
  }

  viewer = access.viewer_for(db, user, :receive_goods)
  active = viewer.summaries(db, indexes.active_orders(db))
  prove lists_missing_goods(db, active)
  missing = active.filter(order => order.missing_units > 0)
  missing.sorted_by(order => (order.short_units == 0, order.due_on))
}

export query possible_repeats(
  user: User,
  db: State,
  order: Int,
  receipt: Receipt,
) -> Warning<DeliveryId, EarlierDelivery> {
  viewer = access.viewer_for(db, user, :receive_goods)
  repeats.delivery_warning(db, viewer, viewer.summary(db, order).label, receipt.note_number)
}

export mutation record(
  user: User,
  edit db: State,
  edit tx: Tx,
  seen: Seen<OrderLabel>,
  receipt: Receipt,
  reason: Reason? = none,
  warned_of: List<DeliveryId> = [],
) {
  // It saves just what was typed, after the order's other deliveries.
  claim if succeeds and (old db).order(seen.value.number) is some(was) {
    db.order(seen.value.number) is some(now)
      and now.deliveries.get(was.deliveries.size) is some(added)
      and only_deliveries_changed(old db, db, seen.value.number)
      and identical(
        now.deliveries,
        was.deliveries + [
          Delivery { receipt, recorded: (old db).stamp(tx), repeat_reason: added.repeat_reason },
        ],
      )
  }

  // A possible repeat is saved only with their reason.
  claim if succeeds {
    (old db).order(seen.value.number) is some(was)
      and seen.value == goods.label_of(was)
      and db.order(seen.value.number)?.deliveries.get(was.deliveries.size) is some(added)
      and is_explained(added.repeat_reason, reason, warned_of, id => {
        may_repeat_delivery(old db, seen.value, receipt.note_number, id)
      })
  }

  var order = access.order_to_change(db, tx, :receive_goods, seen.value.number)
  seen.check_unchanged(goods.label_of(order))
  check_receipt(db, order, receipt, tx.now)
  viewer = access.viewer(db, user)
  repeat_reason =
    repeats.delivery_reason(db, viewer, seen.value, receipt.note_number, reason, warned_of)
  order_changes.add_delivery(edit order, db.actor(tx), receipt, repeat_reason)
  db.save_order(seen.value.number, order)
}

// The server doesn't know the warehouse's time zone, and none is further ahead of UTC than this.
const earliest_zone = 14h

fn check_receipt(db: State, order: Order, receipt: Receipt, now: Moment) {
  if order.is_closed {
    fail calls.invalid("{order_name(order.number)} has been closed. Ask a buyer to reopen it.")
  }

  blanks.check_number(receipt.note_number, "note_number")
  if receipt.arrived_on > time.date(now + earliest_zone) {
    fail calls.invalid(
      "That day hasn't come yet. Record the delivery when it arrives.",
      field: "arrived_on",
    )
  }

  // If two people recorded the same truck, its units could pay twice.
  note = spelling.key_of(receipt.note_number)
  twin = order.deliveries.first_where(
    it => it.units() > 0 and spelling.key_of(it.receipt.note_number) == note
  ) else return
  fail calls.invalid(
    "{db.name_of(twin.recorded.user_id)} has already recorded that delivery note on this order.",
    field: "note_number",
  )
}

// A delivery's count, as someone saw it when they chose to correct it.
pub data Count { order: Int, position: Int, units: Int }

// For a miscount, or goods that were damaged or sent back.
export mutation correct(
  edit db: State,
  edit tx: Tx,
  seen: Seen<Count>,
  units: Units,
  reason: Reason,
) {
  // It saves just what was typed, on just that delivery.
  claim if succeeds and (old db).order(seen.value.order) is some(was) {
    decision = Decision { stamp: (old db).stamp(tx), reason }
    only_deliveries_changed(old db, db, seen.value.order)
      and db.order(seen.value.order) is some(now)
      and is_corrected(was.deliveries, now.deliveries, seen.value.position, Correction {
        units,
        decision,
      })
  }

  (number, position) = (seen.value.order, seen.value.position)
  var order = access.order_to_change(db, tx, :receive_goods, number)
  counted =
    order.deliveries.get(position)?.units() else fail calls.not_found("There's no such delivery.")
  seen.check_unchanged(Count { order: number, position, units: counted })
  blanks.check_reason(reason)
  order_changes.correct(edit order, db.actor(tx), position, units, reason)
  db.save_order(number, order)
}

spec fn is_corrected(
  was: [Delivery],
  now: [Delivery],
  position: Int,
  correction: Correction,
) -> Bool {
  was.get(position) is some(before)
    and now.get(position) is some(after)
    and identical(now, was[..position] + [after] + was[position + 1..])
    and identical(after, Delivery { ..before, corrections: after.corrections })
    and identical(after.corrections, before.corrections + [correction])
}
