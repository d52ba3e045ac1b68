# County Championship Draw Rebuilder

Rebuilds the brackets of Gaelic football championships from the county board's flat list of results.
