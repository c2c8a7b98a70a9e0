# The Revolving Door Hotel

A shared maze of revolving doors, played over TCP with any line-by-line client.
