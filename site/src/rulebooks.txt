goose
fog: forward forms -r, forward rain b, refer forms -g, settle rgb
bells: forward birds -b, forward forms rgb, refer birds -g, settle rgb
keys: forward forms rgb, forward bells g, refer bells rb, settle b
rain: forward ink -rb, forward bells -gb, refer fog -, settle rgb
forms: forward bells -rb, forward tea -, refer haste -rg, settle rgb
birds: forward keys -rg, forward tea rgb, refer bells -r, settle b
ink: forward tea rb, refer tea gb, refer forms r, settle rgb
tea: forward ink -rg, forward rain -gb, refer birds g, settle rb
haste: forward forms -gb, refer tea rb, refer forms -r, settle gb

window
fog: forward forms -g, refer rain -rb, refer bells -rg, settle rb
bells: forward keys -rb, refer keys -gb, refer forms rg, settle rb
keys: forward bells rg, forward birds gb, refer birds b, settle rgb
rain: forward ink r, refer bells -rb, refer forms -rg, settle gb
forms: forward bells -gb, forward haste -r, refer ink -b, settle rgb
birds: forward keys -gb, forward forms -rg, refer haste -r, settle gb
ink: forward tea rg, refer rain rb, refer tea g, settle rgb
tea: forward birds -rb, forward ink -g, refer birds -rgb, settle gb
haste: forward tea -g, refer forms rg, refer birds -rb, settle rb

pencil
fog: forward forms -g, refer rain -gb, refer forms rg, settle rb
bells: forward birds rgb, forward keys -b, refer keys -r, settle gb
keys: forward birds gb, forward forms rg, refer bells rb, settle rb
rain: forward ink -gb, forward bells -gb, refer bells -r, settle rb
forms: forward haste rb, forward rain -rg, refer birds -gb, settle rgb
birds: forward bells gb, forward tea -g, refer keys -rgb, settle rb
ink: forward tea rb, refer forms gb, refer tea rgb, settle g
tea: forward forms -rg, refer haste -gb, refer rain -b, settle rg
haste: forward forms -rg, refer birds -rb, refer forms -g, settle rgb

puddle
fog: forward forms rgb, forward rain -rgb, refer bells -g, settle r
bells: forward birds -rgb, forward keys -r, refer keys rgb, settle g
keys: forward forms rg, forward birds rgb, refer bells rb, settle gb
rain: forward bells -rb, refer fog -g, refer ink rgb, settle gb
forms: forward tea -b, refer keys -rb, refer fog -g, settle rg
birds: forward keys -rb, forward bells -gb, refer tea -r, settle g
ink: forward forms rgb, forward tea r, refer tea b, settle rg
tea: forward rain -b, forward ink -rgb, refer ink -r, settle gb
haste: forward forms -gb, refer tea -g, refer birds rb, settle rgb

bench
fog: forward forms -r, forward bells -rgb, refer bells rg, settle gb
bells: forward fog gb, refer rain -rg, refer fog -r, settle rb
keys: forward forms g, refer bells rgb, refer forms r, settle rgb
rain: forward ink -rg, refer ink -rgb, refer fog -b, settle r
forms: forward rain -gb, refer keys -r, refer ink -rgb, settle rb
birds: forward keys -rg, forward haste -gb, refer keys -b, settle rgb
ink: forward tea rb, forward rain gb, refer forms rb, settle rg
tea: forward birds -g, forward haste -rb, refer forms rgb, settle r
haste: forward tea -rg, forward birds -rb, refer forms -b, settle rgb

tuesday
fog: forward rain -gb, refer bells -rg, refer rain -rb, settle r
bells: forward birds -rgb, forward keys -gb, refer rain rg, settle rb
keys: forward birds rb, refer birds rg, refer bells rg, settle gb
rain: forward bells -, forward ink -rg, refer tea -rgb, settle gb
forms: forward rain -gb, forward fog g, refer fog -rb, settle rb
birds: forward keys -rg, forward bells -rb, refer haste gb, settle rb
ink: forward rain b, refer tea rgb, refer rain r, settle gb
tea: forward forms -rg, refer haste -, refer birds -rb, settle gb
haste: forward birds -gb, forward forms -rb, refer tea rg, settle rb

echo
fog: forward forms rgb, forward rain -b, refer forms -rb, settle rg
bells: forward keys -g, forward fog -r, refer birds rb, settle gb
keys: forward forms rb, refer forms g, refer birds rg, settle rgb
rain: forward ink -rg, forward bells -b, refer ink -rgb, settle gb
forms: forward rain -gb, forward bells -rg, refer tea -b, settle rg
birds: forward bells rgb, forward tea -gb, refer tea -r, settle b
ink: forward forms rgb, forward rain r, refer rain gb, settle g
tea: forward rain gb, forward haste -g, refer forms -rg, settle rb
haste: forward forms b, forward birds -r, refer birds -gb, settle rgb

queue
fog: forward bells -rb, forward rain rb, refer forms -rg, settle gb
bells: forward keys -r, forward rain g, refer keys -rgb, settle rb
keys: forward forms rb, forward birds rg, refer forms gb, settle rgb
rain: forward ink -, refer fog -rb, refer forms -rgb, settle gb
forms: forward rain -b, forward birds -g, refer bells -rg, settle rgb
birds: forward keys -rgb, forward tea rgb, refer haste -g, settle r
ink: forward tea b, forward rain rgb, refer forms gb, settle rg
tea: forward rain -rg, refer ink -b, refer rain rg, settle gb
haste: forward tea -b, forward birds -rgb, refer forms -r, settle rgb

shade
fog: forward rain -r, forward forms gb, refer rain -rgb, settle rb
bells: forward forms -rb, refer fog rgb, refer keys -g, settle gb
keys: forward birds b, forward bells rgb, refer forms g, settle rgb
rain: forward ink -g, forward bells -gb, refer bells -rb, settle rb
forms: forward fog -b, forward birds -g, refer keys -rgb, settle rgb
birds: forward keys -, forward bells rgb, refer haste -rg, settle rb
ink: forward forms rb, forward tea rg, refer forms rb, settle g
tea: forward ink gb, forward birds -rb, refer rain -r, settle rg
haste: forward forms r, refer tea -rg, refer forms -rb, settle gb

comma
fog: forward forms gb, refer rain -rg, refer forms -rb, settle rb
bells: forward rain rb, refer rain -r, refer keys -g, settle rgb
keys: forward bells rb, refer birds g, refer bells rgb, settle rg
rain: forward ink -gb, forward tea -rg, refer ink -r, settle rb
forms: forward tea -rb, forward rain -g, refer keys -b, settle rgb
birds: forward bells -rgb, forward keys -rg, refer haste rb, settle g
ink: forward tea rb, refer tea rgb, refer forms r, settle gb
tea: forward haste -b, forward ink -g, refer birds -rg, settle rb
haste: forward forms rgb, forward birds -rg, refer birds -gb, settle r

lighthouse
fog: forward bells -g, refer bells -rb, refer rain b, settle rgb
bells: forward fog rgb, forward keys -gb, refer rain -rb, settle rg
keys: forward bells rb, refer forms gb, refer bells gb, settle rg
rain: forward ink -rg, forward fog -b, refer forms -rb, settle rgb
forms: forward fog rgb, forward rain -b, refer birds -r, settle rgb
birds: forward keys -g, refer forms -r, refer haste -gb, settle rb
ink: forward rain rgb, forward tea r, refer forms gb, settle rg
tea: forward haste -rgb, forward ink rgb, refer ink -g, settle b
haste: forward birds -rgb, forward forms -rb, refer tea gb, settle rg

deceased
fog: forward forms g, forward bells -r, refer forms -rgb, settle rgb
bells: forward birds -rb, forward keys -, refer keys -rg, settle rgb
keys: forward forms rgb, refer bells rb, refer forms r, settle gb
rain: forward bells -rg, forward forms rb, refer forms -rgb, settle gb
forms: forward tea -gb, forward bells -rb, refer ink -r, settle gb
birds: forward haste -rb, refer keys -rg, refer haste -gb, settle rg
ink: forward tea rgb, refer rain rg, refer tea rb, settle b
tea: forward rain -r, forward ink -gb, refer haste -rgb, settle rg
haste: forward forms -g, forward birds -rb, refer birds rg, settle rb

river
fog: forward bells -r, forward forms -rgb, refer rain gb, settle rg
bells: forward keys -g, forward fog -rgb, refer keys -b, settle rgb
keys: forward birds rgb, forward forms g, refer birds rg, settle b
rain: forward ink -gb, forward bells -rb, refer fog rg, settle rgb
forms: forward rain -rgb, forward birds -rg, refer bells -, settle gb
birds: forward haste -r, forward tea -rg, refer bells gb, settle rb
ink: forward forms rb, forward tea gb, refer rain r, settle rgb
tea: forward forms -rb, forward rain -rg, refer haste -gb, settle rgb
haste: forward birds r, forward tea -g, refer birds -rb, settle rgb

committee
fog: forward rain -b, forward forms -rgb, refer forms rgb, settle r
bells: forward rain -rb, forward birds rgb, refer fog -rg, settle b
keys: forward birds rgb, forward forms g, refer birds rg, settle rb
rain: forward ink -g, refer bells rgb, refer ink -gb, settle rb
forms: forward bells -rb, refer ink -b, refer haste -rg, settle rgb
birds: forward tea -rb, refer tea rg, refer bells -gb, settle rgb
ink: forward tea gb, forward forms rb, refer forms rg, settle g
tea: forward forms -gb, forward haste -rb, refer haste g, settle rb
haste: forward tea -rb, forward forms -rgb, refer tea -g, settle rg

gander
fog: forward bells -r, forward forms -rgb, refer rain -gb, settle rb
bells: forward fog rg, forward birds -rgb, refer birds -rb, settle gb
keys: forward forms g, forward bells b, refer bells rgb, settle rgb
rain: forward ink -r, refer bells -rgb, refer fog -g, settle rgb
forms: forward rain -r, forward keys -b, refer haste -rgb, settle rg
birds: forward keys -rgb, refer haste r, refer keys -rb, settle gb
ink: forward tea rb, refer rain rg, refer tea gb, settle rb
tea: forward rain -rb, forward haste r, refer ink -g, settle rgb
haste: forward tea -gb, forward forms -b, refer birds rg, settle rgb

abolition
fog: forward rain gb, refer forms -rg, refer bells -b, settle r
bells: forward forms -rb, forward keys -gb, refer rain rgb, settle rg
keys: forward forms rb, refer bells b, refer birds g, settle rgb
rain: forward ink -rg, refer tea -rgb, refer bells gb, settle rb
forms: forward fog -gb, forward tea -b, refer rain -r, settle rg
birds: forward forms gb, refer haste -g, refer bells -rb, settle rgb
ink: forward tea rgb, refer forms rg, refer rain rb, settle b
tea: forward ink -rgb, forward rain -rg, refer haste -, settle gb
haste: forward birds -rg, refer tea -rb, refer forms rb, settle g
