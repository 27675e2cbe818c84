# Shadow Traffic Comparer

A relay that copies live requests to a rewritten service, and reports where its answers differ from
the old service's.
