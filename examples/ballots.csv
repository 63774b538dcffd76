member,Middlemarch,Persuasion,Solaris
Ann,love,like,
Bo,love,like,no
Cy,love,love,
Dee,love,like,maybe
Eli,like,love,no
Fay,no,no,love
Gus,no,maybe,love
Hal,no,no,no
