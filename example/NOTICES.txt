This product includes ring, Copyright (c) 2019 Ann Lee.
