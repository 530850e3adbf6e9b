En la casa ejidal de El Mezquite, a las diez de la mañana, se abre la asamblea
[meeting: 2027-01-03]. Responden a la lista [arrive: Ana Pérez, Benito Ruiz,
Celia Montes, Darío Luna, Eva Castañeda, Fermín Ochoa, Gloria Téllez, Hilario
Vega, Inés Robles] y asiste el visitador agrario [arrive: Lic. Soto].

Doña Ana propone [motion: M1, ordinary, "Cada ejidatario aportará $500 al año
para reparar el camino."] A don Benito le parece mucho de un golpe, y pide
[amend: strike "$500 al año" insert "$30 al mes"]. Celia dice que no alcanza
[amend: strike "30" insert "40"], y así se acuerda
[vote: 6 for, 3 against, passed]. Entra [arrive: Jacinto Mora]. La enmienda de
Benito, ya corregida, se aprueba [vote: 7 for, 2 against, 1 abstaining, passed].
Darío quiere [amend: insert "y el pozo" after "camino"], sin éxito
[vote: 5 for, 5 against, failed]. Se vota la propuesta
[vote: 9 for, 1 against, passed].

Fermín propone [motion: M2, land, «Rentar el paraje "La Loma" por diez años.»]
Gloria pide [amend: strike "diez" insert "cinco"]. Como ya es tarde y se retira
[leave: Inés Robles], se deja el asunto para otro día [postpone]
[vote: 8 for, 1 against, passed].
