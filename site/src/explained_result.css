.bidder { display: grid; padding-block: 0.25rem }
