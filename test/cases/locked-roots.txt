DRAFT FOR ENGINEERING REVIEW. NOT APPROVED FOR OPERATION.
Unit 1: lineup for rinsing

Use this sheet only to verify positions. To move anything, use a change sheet.

Flows
  water-main > XV-15 > vessel > XV-16 > tail > HV-17 > trench

Valves
  [ ]  OPEN    HV-11  acid-root    locked open
  [ ]  CLOSED  XV-12  acid-outer   double block
  [ ]  CLOSED  XV-13  acid-inner   double block
  [ ]  OPEN    XV-14  acid-bleed   bleeds the cavity
  [ ]  OPEN    XV-15  water-inlet  carries the flow
  [ ]  OPEN    XV-16  outlet       carries the flow
  [ ]  OPEN    HV-17  trench-root  locked open

Pumps
  none

Reviewed by ____________________  Date __________
Done by     ____________________  Date __________

DRAFT FOR ENGINEERING REVIEW. NOT APPROVED FOR OPERATION.
Unit 1: lineup for dosing

Use this sheet only to verify positions. To move anything, use a change sheet.

Flows
  acid-main > HV-11 > stub > XV-12 > spool > XV-13 > vessel > XV-16 > tail
    > HV-17 > trench

Valves
  [ ]  OPEN    HV-11  acid-root    locked open
  [ ]  OPEN    XV-12  acid-outer   carries the flow
  [ ]  OPEN    XV-13  acid-inner   carries the flow
  [ ]  CLOSED  XV-14  acid-bleed   contains the flow
  [ ]  CLOSED  XV-15  water-inlet  contains the flow
  [ ]  OPEN    XV-16  outlet       carries the flow
  [ ]  OPEN    HV-17  trench-root  locked open

Pumps
  none

Reviewed by ____________________  Date __________
Done by     ____________________  Date __________

DRAFT FOR ENGINEERING REVIEW. NOT APPROVED FOR OPERATION.
Unit 1: change from rinsing to dosing

Before you begin
  [ ]  Unit 1 matches its lineup sheet for rinsing.
  [ ]  It has been in rinsing long enough to displace what was in it before.
  [ ]  Nothing is running from XV-14.

Steps, in order. Confirm each one before the next
  [ ]  1.  CLOSE  XV-15  water-inlet
  [ ]  2.  CLOSE  XV-14  acid-bleed
  [ ]  3.  OPEN   XV-13  acid-inner
  [ ]  4.  OPEN   XV-12  acid-outer

Afterward
  [ ]  Unit 1 matches its lineup sheet for dosing.

Reviewed by ____________________  Date __________
Done by     ____________________  Date __________

DRAFT FOR ENGINEERING REVIEW. NOT APPROVED FOR OPERATION.
Unit 1: change from dosing to rinsing

Before you begin
  [ ]  Unit 1 matches its lineup sheet for dosing.
  [ ]  It has been in dosing long enough to displace what was in it before.

Steps, in order. Confirm each one before the next
  [ ]  1.  CLOSE  XV-12  acid-outer
  [ ]  2.  CLOSE  XV-13  acid-inner
  [ ]  3.  OPEN   XV-14  acid-bleed
  [ ]  4.  OPEN   XV-15  water-inlet

Afterward
  [ ]  Unit 1 matches its lineup sheet for rinsing.

Reviewed by ____________________  Date __________
Done by     ____________________  Date __________
