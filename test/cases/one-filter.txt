DRAFT FOR ENGINEERING REVIEW. NOT APPROVED FOR OPERATION.
Filter Gallery
Unit 1: lineup for filtering

Use this sheet only to verify positions. To move anything, use a change sheet.

Flows
  intake > XV-101 > feed-spool > XV-102 > filter > XV-107 > trench

Valves
  [ ]  OPEN    XV-101  feed-outer     carries the flow
  [ ]  OPEN    XV-102  feed-inner     carries the flow
  [ ]  CLOSED  XV-103  feed-bleed     contains the flow
  [ ]  CLOSED  XV-104  cleaner-outer  double block
  [ ]  CLOSED  XV-105  cleaner-inner  double block
  [ ]  OPEN    XV-106  cleaner-bleed  bleeds the cavity
  [ ]  OPEN    XV-107  waste-outlet   carries the flow
  [ ]  CLOSED  XV-108  flush-inlet    contains the flow

Pumps
  [ ]  STOPPED  P-920  cleaning-pump

Reviewed by ____________________  Date __________
Done by     ____________________  Date __________

DRAFT FOR ENGINEERING REVIEW. NOT APPROVED FOR OPERATION.
Filter Gallery
Unit 1: lineup for flushing

Use this sheet only to verify positions. To move anything, use a change sheet.

Flows
  flush-main > XV-108 > filter > XV-107 > trench

Valves
  [ ]  CLOSED  XV-101  feed-outer     double block
  [ ]  CLOSED  XV-102  feed-inner     double block
  [ ]  OPEN    XV-103  feed-bleed     bleeds the cavity
  [ ]  CLOSED  XV-104  cleaner-outer  double block
  [ ]  CLOSED  XV-105  cleaner-inner  double block
  [ ]  OPEN    XV-106  cleaner-bleed  bleeds the cavity
  [ ]  OPEN    XV-107  waste-outlet   carries the flow
  [ ]  OPEN    XV-108  flush-inlet    carries the flow

Pumps
  [ ]  STOPPED  P-920  cleaning-pump

Reviewed by ____________________  Date __________
Done by     ____________________  Date __________

DRAFT FOR ENGINEERING REVIEW. NOT APPROVED FOR OPERATION.
Filter Gallery
Unit 1: lineup for cleaning

Use this sheet only to verify positions. To move anything, use a change sheet.

Flows
  cleaning-tank > P-920 > cleaning-supply > XV-104 > cleaner-spool > XV-105
    > filter > XV-107 > trench

Valves
  [ ]  CLOSED  XV-101  feed-outer     double block
  [ ]  CLOSED  XV-102  feed-inner     double block
  [ ]  OPEN    XV-103  feed-bleed     bleeds the cavity
  [ ]  OPEN    XV-104  cleaner-outer  carries the flow
  [ ]  OPEN    XV-105  cleaner-inner  carries the flow
  [ ]  CLOSED  XV-106  cleaner-bleed  contains the flow
  [ ]  OPEN    XV-107  waste-outlet   carries the flow
  [ ]  CLOSED  XV-108  flush-inlet    contains the flow

Pumps
  [ ]  RUNNING  P-920  cleaning-pump

Reviewed by ____________________  Date __________
Done by     ____________________  Date __________

DRAFT FOR ENGINEERING REVIEW. NOT APPROVED FOR OPERATION.
Filter Gallery
Unit 1: change from filtering to flushing

Before you begin
  [ ]  Unit 1 matches its lineup sheet for filtering.
  [ ]  It has been in filtering long enough to displace what was in it before.
  [ ]  Nothing is running from XV-106.

Steps, in order. Confirm each one before the next
  [ ]  1.  CLOSE  XV-101  feed-outer
  [ ]  2.  CLOSE  XV-102  feed-inner
  [ ]  3.  OPEN   XV-103  feed-bleed
  [ ]  4.  OPEN   XV-108  flush-inlet

Afterward
  [ ]  Unit 1 matches its lineup sheet for flushing.

Reviewed by ____________________  Date __________
Done by     ____________________  Date __________

DRAFT FOR ENGINEERING REVIEW. NOT APPROVED FOR OPERATION.
Filter Gallery
Unit 1: change from flushing to cleaning

Before you begin
  [ ]  Unit 1 matches its lineup sheet for flushing.
  [ ]  It has been in flushing long enough to displace what was in it before.
  [ ]  Nothing is running from XV-106.
  [ ]  Nothing is running from XV-103.

Steps, in order. Confirm each one before the next
  [ ]  1.  CLOSE  XV-108  flush-inlet
  [ ]  2.  CLOSE  XV-106  cleaner-bleed
  [ ]  3.  OPEN   XV-105  cleaner-inner
  [ ]  4.  OPEN   XV-104  cleaner-outer
  [ ]  5.  START  P-920   cleaning-pump

Afterward
  [ ]  Unit 1 matches its lineup sheet for cleaning.

Reviewed by ____________________  Date __________
Done by     ____________________  Date __________

DRAFT FOR ENGINEERING REVIEW. NOT APPROVED FOR OPERATION.
Filter Gallery
Unit 1: change from cleaning to flushing

Before you begin
  [ ]  Unit 1 matches its lineup sheet for cleaning.
  [ ]  It has been in cleaning long enough to displace what was in it before.
  [ ]  Nothing is running from XV-103.

Steps, in order. Confirm each one before the next
  [ ]  1.  STOP   P-920   cleaning-pump
  [ ]  2.  CLOSE  XV-104  cleaner-outer
  [ ]  3.  CLOSE  XV-105  cleaner-inner
  [ ]  4.  OPEN   XV-106  cleaner-bleed
  [ ]  5.  OPEN   XV-108  flush-inlet

Afterward
  [ ]  Unit 1 matches its lineup sheet for flushing.

Reviewed by ____________________  Date __________
Done by     ____________________  Date __________

DRAFT FOR ENGINEERING REVIEW. NOT APPROVED FOR OPERATION.
Filter Gallery
Unit 1: change from flushing to filtering

Before you begin
  [ ]  Unit 1 matches its lineup sheet for flushing.
  [ ]  It has been in flushing long enough to displace what was in it before.
  [ ]  Nothing is running from XV-106.
  [ ]  Nothing is running from XV-103.

Steps, in order. Confirm each one before the next
  [ ]  1.  CLOSE  XV-108  flush-inlet
  [ ]  2.  CLOSE  XV-103  feed-bleed
  [ ]  3.  OPEN   XV-102  feed-inner
  [ ]  4.  OPEN   XV-101  feed-outer

Afterward
  [ ]  Unit 1 matches its lineup sheet for filtering.

Reviewed by ____________________  Date __________
Done by     ____________________  Date __________
