# tradeoff
Maps the best compromises among several whole-number objectives, by telling your own solver which bounded region to search next.
