DRAFT FOR ENGINEERING REVIEW. NOT APPROVED FOR OPERATION.
Unit 1: lineup for idle

Use this sheet only to verify positions. To move anything, use a change sheet.

Flows
  none

Valves
  none

Pumps
  [ ]  STOPPED  P-903  return-pump
  [ ]  STOPPED  P-902  booster
  [ ]  STOPPED  P-901  supply-pump

Reviewed by ____________________  Date __________
Done by     ____________________  Date __________

DRAFT FOR ENGINEERING REVIEW. NOT APPROVED FOR OPERATION.
Unit 1: lineup for circulating

Use this sheet only to verify positions. To move anything, use a change sheet.

Flows
  mixing-tank > P-901 > supply-header
  return-tank > P-903 > mixing-tank
  supply-header > P-902 > return-tank

Valves
  none

Pumps
  [ ]  RUNNING  P-903  return-pump
  [ ]  RUNNING  P-902  booster
  [ ]  RUNNING  P-901  supply-pump

Reviewed by ____________________  Date __________
Done by     ____________________  Date __________

DRAFT FOR ENGINEERING REVIEW. NOT APPROVED FOR OPERATION.
Unit 1: change from idle to circulating

Before you begin
  [ ]  Unit 1 matches its lineup sheet for idle.

Steps, in order. Confirm each one before the next
  [ ]  1.  START  P-901  supply-pump
  [ ]  2.  START  P-902  booster
  [ ]  3.  START  P-903  return-pump

Afterward
  [ ]  Unit 1 matches its lineup sheet for circulating.

Reviewed by ____________________  Date __________
Done by     ____________________  Date __________

DRAFT FOR ENGINEERING REVIEW. NOT APPROVED FOR OPERATION.
Unit 1: change from circulating to idle

Before you begin
  [ ]  Unit 1 matches its lineup sheet for circulating.
  [ ]  It has been in circulating long enough to displace what was in it before.

Steps, in order. Confirm each one before the next
  [ ]  1.  STOP  P-903  return-pump
  [ ]  2.  STOP  P-902  booster
  [ ]  3.  STOP  P-901  supply-pump

Afterward
  [ ]  Unit 1 matches its lineup sheet for idle.

Reviewed by ____________________  Date __________
Done by     ____________________  Date __________
