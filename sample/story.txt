Jake baked a plum cake and set it on the step. Then a big wind came.
The cake fell in the mud! His dog Giles jumped up. “Stop!” said Jake.
The dog ate the cake, and six ducks hopped in and got the crumbs.
