# Who's coming
Grandma Jo
Zoë O'Neil
Ann Lee
