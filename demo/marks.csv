mark,owner
Acme,Acme Holdings Ltd
Northwind,Northwind Traders plc
Northwind,Northwind Europe BV
Blue Finch,Blue Finch Coffee Co
Silverpine Bank,Silverpine Financial Group
