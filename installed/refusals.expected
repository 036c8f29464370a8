entries would be overwritten at [["york"]]
