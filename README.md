# outline
A Stet package for arithmetic on the dotted numbers of an outline, such as 3.2.1.
