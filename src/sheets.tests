import ./reader { read_plant }
import ./samples { example, sketch }

test "a lineup sheet gives each valve and pump one position, under the unit's tags" {
  draft = drafts.draft(read_plant(example))
  expect lineup_sheet(draft, draft.plant.units[3], ModeId(1)) == """
    DRAFT FOR ENGINEERING REVIEW. NOT APPROVED FOR OPERATION.
    Gulf Coast Desalination, Filter Gallery
    Unit 4: lineup for flushing

    Use this sheet only to verify positions. To move anything, use a change sheet.

    Flows
      flush-tank > P-910 > flush-main > XV-404 > filter-bottom > filter-top
        > HV-4417 > waste-trench

    Valves
      [ ]  CLOSED  XV-401   feed-suction     not in use
      [ ]  CLOSED  XV-402   feed-inlet       contains the flow
      [ ]  CLOSED  XV-403   filtrate-outlet  contains the flow
      [ ]  OPEN    XV-404   flush-inlet      carries the flow
      [ ]  OPEN    HV-4417  waste-outlet     carries the flow
      [ ]  CLOSED  XV-406   cleaner-inlet    contains the flow
      [ ]  CLOSED  XV-407   cleaner-outlet   contains the flow

    Pumps
      [ ]  RUNNING  P-910  flush-pump
      [ ]  STOPPED  P-920  cleaning-pump  unless another unit is using it
      [ ]  STOPPED  P-401  feed-pump

    Other units
      [ ]  No other unit is in, entering or leaving flushing.

    Reviewed by ____________________  Date __________
    Done by     ____________________  Date __________

    """
}

test "a change sheet numbers its steps, and leaves a shared pump to a unit that's using it" {
  draft = drafts.draft(read_plant(example))
  expect change_sheet(draft, draft.plant.units[1], draft.plant.changes[1]) == """
    DRAFT FOR ENGINEERING REVIEW. NOT APPROVED FOR OPERATION.
    Gulf Coast Desalination, Filter Gallery
    Unit 2: change from flushing to producing

    Before you begin
      [ ]  Unit 2 matches its lineup sheet for flushing.
      [ ]  It has been in flushing long enough to displace what was in it before.

    Steps, in order. Confirm each one before the next
      [ ]  1.  STOP   P-910   flush-pump       unless another unit is using it
      [ ]  2.  CLOSE  XV-204  flush-inlet
      [ ]  3.  CLOSE  XV-205  waste-outlet
      [ ]  4.  OPEN   XV-203  filtrate-outlet
      [ ]  5.  OPEN   XV-202  feed-inlet
      [ ]  6.  OPEN   XV-201  feed-suction
      [ ]  7.  START  P-201   feed-pump

    A unit is using a shared pump from its START step until its STOP step, even if
    it skips them. Ask the other units' operators, and don't go by their valves.

    Afterward
      [ ]  Unit 2 matches its lineup sheet for producing.

    Reviewed by ____________________  Date __________
    Done by     ____________________  Date __________

    """
}

test "a change into a one-at-a-time mode waits for the other units" {
  draft = drafts.draft(read_plant(example.replace("a-time flushing", "a-time flushing cleaning")))
  expect change_sheet(draft, draft.plant.units[0], draft.plant.changes[0])
    .contains("  [ ]  No other unit is in, entering or leaving flushing or cleaning.\n")
}

test "a lineup sheet says when other units have to stay out of a mode" {
  draft = drafts.draft(sketch("""
    fluid acid lye waste; incompatible acid with lye; drain sewer carries waste; unit 1 2
    main acid-main carries acid; valve acid-out acid-main sewer
    main lye-main carries lye; valve lye-out lye-main sewer
    mode souring; flow acid from acid-main to sewer; mode sweetening; flow lye from lye-main to sewer
    mode idle; one-at-a-time souring sweetening
    """))
  expect lineup_sheet(draft, draft.plant.units[0], ModeId(each(0, 1)))
    .contains("  [ ]  No other unit is in, entering or leaving souring or sweetening.\n")
  expect not lineup_sheet(draft, draft.plant.units[0], ModeId(2)).contains("other unit")
}

test "a checklist that may skip a shared pump's step says when a unit is using the pump" {
  units = each("1", "1 2")
  draft = drafts.draft(sketch("""
    fluid sea; main tank carries sea; main header carries sea; drain sump air-gap; unit {units}
    pump p P-9 tank header; valve outlet header sump
    mode on; flow sea from tank to sump; mode off; change on to off; change off to on
    """))
  checklist = change_sheet(draft, draft.plant.units[0], draft.plant.changes[each(0, 1)])
  expect checklist.contains("from its START step until its STOP step") == (units == "1 2")
}

test "a plant with one unit has nobody to share a pump with" {
  draft = drafts.draft(
    sketch("fluid sea; main a carries sea; main b carries sea; pump p P-1 a b; unit 1; mode off")
  )
  expect lineup_sheet(draft, draft.plant.units[0], ModeId(0))
    .contains("Flows\n  none\n\nValves\n  none\n\nPumps\n  [ ]  STOPPED  P-1  p\n")
}

test "a bleed that's locked open says so, and is looked at but never moved" {
  draft = drafts.draft(sketch("""
    fluid sea; main feed carries sea; drain sump air-gap; point spool filter; unit 1
    valve outer feed spool; valve inner spool filter; valve vent spool sump
    bleed vent between outer inner; locked-open vent
    mode idle; mode purge; flow sea from feed to sump; change idle to purge
    """))
  expect lineup_sheet(draft, draft.plant.units[0], ModeId(0)).contains("""
    Valves
      [ ]  CLOSED  outer-1  outer  double block
      [ ]  CLOSED  inner-1  inner  double block
      [ ]  OPEN    vent-1   vent   locked open
    """)
  expect change_sheet(draft, draft.plant.units[0], draft.plant.changes[0]).contains("""
    Nothing is running from vent-1.

    Steps, in order. Confirm each one before the next
      [ ]  1.  OPEN  outer-1  outer

    """)
}
