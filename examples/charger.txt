# A USB charger, built on a U of 18 benches. Bench 18 faces bench 1.

[line]
product | Sạc USB-C 20 W
shape   | u
benches | 18
walk    | 0.8
cross   | 1.2

[equipment]
# name         | benches
Wave solderer  | 4
Circuit tester | 8
Welder         | 12
Hi-pot tester  | 13
Load tester    | 15, 15
Laser marker   | 16

[tasks]
# id | name                      | seconds | after         | skills  | equipment
T01  | Load the board            | 4       |               |         |
T02  | Insert the transformer    | 7.5     | T01           | insert  |
T03  | Insert the capacitors     | 11      | T01           | insert  |
T04  | Insert the fuse           | 5.5     | T01           | insert  |
T05  | Insert the choke          | 6       | T01           | insert  |
T06  | Insert the USB socket     | 6.5     | T01           | insert  |
T07  | Check polarity            | 5       | T02, T03      | inspect |
T08  | Wave solder               | 12      | T04, T05, T06, T07 | wave | Wave solderer
T09  | Trim the leads            | 8       | T08           |         |
T10  | Touch up the joints       | 31      | T09           | solder  |
T11  | Solder the mains wires    | 13      | T08           | solder  |
T12  | Inspect the joints        | 7       | T10, T11      | inspect |
T13  | Test the circuit          | 12.5    | T12           | test    | Circuit tester
T14  | Glue the tall parts       | 9       | T13           |         |
T15  | Fit the insulation        | 6       | T13           |         |
T16  | Press pins into the cover | 7       |               |         |
T17  | Wipe the case             | 3.5     |               |         |
T18  | Slide the board in        | 5       | T14, T15, T17 |         |
T19  | Join wires to the pins    | 10      | T16, T18      | solder  |
T20  | Weld the case             | 9.5     | T19           | weld    | Welder
T21  | Test the insulation       | 10      | T20           | test    | Hi-pot tester
T22  | Test under load           | 28      | T21           | test    | Load tester
T23  | Mark the serial number    | 6       | T22           |         | Laser marker
T24  | Inspect the finish        | 6.5     | T23           | inspect |
T25  | Fold the box              | 5       |               |         |
T26  | Add the leaflet           | 2.5     | T25           |         |
T27  | Bag the charger           | 4       | T24           |         |
T28  | Pack and seal             | 6       | T26, T27      |         |

[workers]
# name | skills
An     | insert
Bình   | insert, inspect
Chi    | insert, solder
Dũng   | wave, weld
Giang  | solder, inspect
Hạnh   | test, inspect
Hùng   | solder, test
Khoa   | wave, insert
Lan    | solder, weld
Linh   | test
Mai    | insert, inspect, test
Nam    | weld, test
Phương | solder, insert
Quân   | test, solder
Thảo   | inspect
Tuấn   | insert
Yến    |
