Se abre la asamblea en segunda convocatoria [meeting: 2027-02-07, second call]
con [arrive: Ana Pérez, Benito Ruiz, Celia Montes, Darío Luna, Fermín Ochoa,
Gloria Téllez, Lucía Núñez, Mateo Salas].

Se retoma la renta de La Loma [resume: M2]. La enmienda de Gloria se aprueba
[vote: 6 for, 2 against, passed], y el presidente da por aprobada la renta
[vote: 5 for, 3 against, passed].

Sale [leave: Mateo Salas]. Lucía propone [motion: M3, ordinary, "Comprar una
bomba para el pozo."] y se aprueba \[con aplausos\]
[vote: 6 for, 2 against, passed].
