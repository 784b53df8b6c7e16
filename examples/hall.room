# Two rows of racks that share some air, with one standby unit between them.
zone west start=22C mass=2400kJ/K
zone east start=22C mass=1800kJ/K
air west east flow=4m3/s

unit    crac-1 zone=west capacity=70kW
unit    crac-2 zone=east capacity=45kW
standby crac-3 zone=west capacity=70kW delay=240s

rack gpu-1   zone=west heat=35kW limit=25C
rack web-1   zone=west heat=20kW limit=32C
rack store-1 zone=east heat=12kW limit=27C
rack net-1   zone=east heat=6kW  limit=35C
