abstract accomplished accurate adequate aesthetic airy amazing ambitious amusing appealing
appropriate apt arresting artificial artistic assured astonishing atmospheric attractive austere
authentic awesome awful awkward bad balanced bare bland bleak blotchy blurred blurry bold boring
brave breathtaking bright brilliant brooding busy calm candid captivating casual central chaotic
charming cheeky cinematic classic clean clear clever clumsy cluttered coherent cohesive cold comical
compelling competent complementary complex confident confusing considered consistent contrasty
contrived conventional convincing cool cosy cozy cracking cramped creamy creative crisp crowded
crunchy cute daring dark dazzling decent decisive deep deft deliberate delicate dense detailed
different difficult dingy distinct distinctive distracting doable dominant drab dramatic dreamlike
dreamy dull dynamic earthy edible eerie effective elegant eloquent emotional emotive empty
enchanting endearing energetic engaging enigmatic entertaining epic ethereal evocative excellent
exceptional excessive exciting expressive exquisite extraordinary faint familiar fantastic
fascinating fine flat flattering fluid formal fragile fresh fussy fuzzy gentle genuine geometric
ghostly gloomy glossy glowing golden good grainy grand graphic great gripping gritty handsome happy
harsh haunting hazy heavy honest hypnotic iconic ideal idyllic imaginative immaculate immersive
impeccable imposing impressionistic impressive innovative inspired inspiring intense interesting
intimate intricate intriguing intrusive inventive inviting jarring keen lacklustre liable lively
lonely loose lovely lush lyrical magical magnificent majestic masterly melancholy mellow menacing
mesmerising mesmerizing messy mighty minimal minimalist misty modest moody moving muddy murky muted
natural neat nice noisy nostalgic novel odd ordinary organic original outstanding overcooked
overdone overexposed overpowering overprocessed oversaturated oversharpened overwhelming painterly
pale passionate patient perfect pictorial pious plain pleasant pleasing poetic poignant polished
poor precise pretty pristine profound prominent promising punchy pure quaint quiet quirky radiant
rare raw realistic refined refreshing relaxed restrained rewarding rhythmic rich romantic rough
rugged rustic sad safe satisfying saturated sensational sensitive serene shallow sharp silky simple
sleek smart smooth soft solid somber sombre soothing sophisticated sparkling sparse special
spectacular splendid stable stark startling static stiff stormy strange striking strong stunning
stylish subdued sublime subtle sumptuous super superb surprising surreal sweet symmetrical
sympathetic tactile tender tense terrific textured tidy tight touching traditional tranquil tricky
unable uncluttered underexposed uneasy uneven unexpected unfortunate unique unnatural unsettling
untidy unusual uplifting usable velvety viable vibrant vivid warm weak whimsical wild wintry witty
worthy
