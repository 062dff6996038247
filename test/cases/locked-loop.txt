DRAFT FOR ENGINEERING REVIEW. NOT APPROVED FOR OPERATION.
Unit A: lineup for standby

Use this sheet only to verify positions. To move anything, use a change sheet.

Flows
  none

Valves
  [ ]  OPEN  HV-A1  pump-suction    locked open
  [ ]  OPEN  HV-A2  pump-discharge  locked open

Pumps
  [ ]  STOPPED  P-A1  mixer

Reviewed by ____________________  Date __________
Done by     ____________________  Date __________

DRAFT FOR ENGINEERING REVIEW. NOT APPROVED FOR OPERATION.
Unit A: lineup for mixing

Use this sheet only to verify positions. To move anything, use a change sheet.

Flows
  tank > HV-A1 > suction > P-A1 > discharge > HV-A2 > tank

Valves
  [ ]  OPEN  HV-A1  pump-suction    locked open
  [ ]  OPEN  HV-A2  pump-discharge  locked open

Pumps
  [ ]  RUNNING  P-A1  mixer

Reviewed by ____________________  Date __________
Done by     ____________________  Date __________

DRAFT FOR ENGINEERING REVIEW. NOT APPROVED FOR OPERATION.
Unit A: change from standby to mixing

Before you begin
  [ ]  Unit A matches its lineup sheet for standby.

Steps, in order. Confirm each one before the next
  [ ]  1.  START  P-A1  mixer

Afterward
  [ ]  Unit A matches its lineup sheet for mixing.

Reviewed by ____________________  Date __________
Done by     ____________________  Date __________

DRAFT FOR ENGINEERING REVIEW. NOT APPROVED FOR OPERATION.
Unit A: change from mixing to standby

Before you begin
  [ ]  Unit A matches its lineup sheet for mixing.
  [ ]  It has been in mixing long enough to displace what was in it before.

Steps, in order. Confirm each one before the next
  [ ]  1.  STOP  P-A1  mixer

Afterward
  [ ]  Unit A matches its lineup sheet for standby.

Reviewed by ____________________  Date __________
Done by     ____________________  Date __________
