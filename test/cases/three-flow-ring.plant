fluid cleaner
main mixing-tank carries cleaner
main supply-header carries cleaner
main return-tank carries cleaner
pump return-pump P-903 return-tank mixing-tank
pump booster P-902 supply-header return-tank
pump supply-pump P-901 mixing-tank supply-header
unit 1
mode idle
mode circulating
  flow cleaner from mixing-tank via supply-pump to supply-header
  flow cleaner from return-tank via return-pump to mixing-tank
  flow cleaner from supply-header via booster to return-tank
change idle to circulating
change circulating to idle
