RÒ>?ƒ”|ΟΖ©xΕ§έ‹5›{­βΕΙ°xΑCχι‹Ώ³w