{"step":{"asking":{"predict":{"aim":{"wrong_way":{"axis":"x","turn":"minus"}},"start":"plus_y","pulses":[{"axis":"z","turn":"half"},{"axis":"x","turn":"minus"},{"axis":"y","turn":"minus"}]}}},"answers":[{"start":"plus_z","pulses":[{"axis":"x","turn":"plus"}],"end":"minus_y"},{"start":"plus_y","pulses":[{"axis":"x","turn":"plus"},{"axis":"y","turn":"minus"}],"end":"minus_x"},{"start":"plus_x","pulses":[{"axis":"y","turn":"minus"}],"end":"plus_z"},{"start":"plus_z","pulses":[{"axis":"y","turn":"plus"},{"axis":"z","turn":"plus"}],"end":"plus_y"},{"start":"minus_z","pulses":[{"axis":"x","turn":"minus"},{"axis":"z","turn":"minus"},{"axis":"y","turn":"plus"}],"end":"plus_z"}],"log":[{"question":{"predict":{"aim":{"wrong_way":{"axis":"x","turn":"plus"}},"start":"plus_z","pulses":[{"axis":"x","turn":"plus"}]}},"answer":{"start":"plus_z","pulses":[{"axis":"x","turn":"plus"}],"end":"minus_y"}},{"question":{"predict":{"aim":{"wrong_way":{"axis":"y","turn":"minus"}},"start":"plus_y","pulses":[{"axis":"x","turn":"plus"},{"axis":"y","turn":"minus"}]}},"answer":{"start":"plus_y","pulses":[{"axis":"x","turn":"plus"},{"axis":"y","turn":"minus"}],"end":"minus_x"}},{"question":{"steer":{"start":"plus_x","goal":"plus_z"}},"answer":{"start":"plus_x","pulses":[{"axis":"y","turn":"minus"}],"end":"plus_z"}},{"question":{"predict":{"aim":{"wrong_way":{"axis":"z","turn":"plus"}},"start":"plus_z","pulses":[{"axis":"y","turn":"plus"},{"axis":"z","turn":"plus"}]}},"answer":{"start":"plus_z","pulses":[{"axis":"y","turn":"plus"},{"axis":"z","turn":"plus"}],"end":"plus_y"}},{"question":{"predict":{"aim":{"wrong_way":{"axis":"z","turn":"minus"}},"start":"minus_z","pulses":[{"axis":"x","turn":"minus"},{"axis":"z","turn":"minus"},{"axis":"y","turn":"plus"}]}},"answer":{"start":"minus_z","pulses":[{"axis":"x","turn":"minus"},{"axis":"z","turn":"minus"},{"axis":"y","turn":"plus"}],"end":"plus_z"}}],"outcomes":[]}
