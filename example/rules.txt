# Ejido El Mezquite. The people are made up, and the rules are only an example.

member: Ana Pérez
member: Benito Ruiz
member: Celia Montes
member: Darío Luna
member: Eva Castañeda
member: Fermín Ochoa
member: Gloria Téllez
member: Hilario Vega
member: Inés Robles
member: Jacinto Mora
member: Lucía Núñez
member: Mateo Salas

guest: Lic. Soto

kind: ordinary
quorum: more than 1/2
second call quorum: none
majority: more than 1/2 of votes cast
tie: casting vote

kind: land
quorum: at least 3/4
second call quorum: more than 1/2
majority: at least 2/3 of members present

kind: amendment
quorum: more than 1/2
second call quorum: none
majority: more than 1/2 of votes cast

kind: postponement
quorum: none
majority: more than 1/2 of votes cast
