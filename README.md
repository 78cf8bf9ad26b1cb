# Watch repair estimate tracker

An HTTP service where watchmakers itemize repairs, customers approve the cost, and every original
part taken out of a watch is accounted for.
