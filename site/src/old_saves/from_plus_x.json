{"step":{"asking":{"predict":{"aim":{"wrong_way":{"axis":"y","turn":"minus"}},"start":"plus_x","pulses":[{"axis":"y","turn":"minus"},{"axis":"x","turn":"plus"}]}}},"answers":[{"start":"plus_z","pulses":[{"axis":"x","turn":"plus"}],"end":"minus_y"},{"start":"minus_y","pulses":[{"axis":"z","turn":"minus"},{"axis":"y","turn":"half"}],"end":"plus_x"},{"start":"plus_z","pulses":[{"axis":"x","turn":"minus"}],"end":"plus_y"}],"log":[{"question":{"predict":{"aim":{"wrong_way":{"axis":"x","turn":"plus"}},"start":"plus_z","pulses":[{"axis":"x","turn":"plus"}]}},"answer":{"start":"plus_z","pulses":[{"axis":"x","turn":"plus"}],"end":"minus_y"}},{"question":{"predict":{"aim":{"swapped":"yz"},"start":"minus_y","pulses":[{"axis":"z","turn":"minus"},{"axis":"y","turn":"half"}]}},"answer":{"start":"minus_y","pulses":[{"axis":"z","turn":"minus"},{"axis":"y","turn":"half"}],"end":"plus_x"}},{"question":{"steer":{"start":"plus_z","goal":"plus_y"}},"answer":{"start":"plus_z","pulses":[{"axis":"x","turn":"minus"}],"end":"plus_y"}}],"outcomes":[]}
